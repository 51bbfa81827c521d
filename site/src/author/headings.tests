import ./manuscript { Piece, split }

// ## Names and marks

expect title_in("Chapter 12") == ""
expect title_in("# The Letter") == "The Letter"
expect title_in("# Chapter 2. Rain") == "Rain"
expect title_in("Epilogue") == "Epilogue"
expect ["chapter 3", "prologue", "epilogue"].all(line => title_in(line) is not none)
expect title_in("Chapter 2: Chapter 2") == "Chapter 2"

expect title_in("Bonus Epilogue") is none
expect title_in("# Bonus Epilogue") == "Bonus Epilogue"
expect title_in("## Bonus Epilogue") is none

test "prose and scene breaks aren't headings" {
  line = each(
    "Chapter one was the worst.",
    "Chapter and verse.",
    "Chapter .",
    "# # #",
    "#",
    "",
    "Chapter one and two. Both dull.",
    "Prologue. That's all it was.",
    "Prologues: who needs them?",
    "## Later that night",
  )
  expect title_in(line) is none
}

test "a heading begins a chapter, however its marks, name and title are combined" {
  marks = each("", "# ", "## ", "### ")
  name = each(
    "Chapter 3",
    "CHAPTER IV",
    "Chapter Twenty-One",
    "Chapter one hundred and ten",
    "Prologue",
    "EPILOGUE",
  )
  subtitle = each("", ": Rain", " - Rain", " – Rain", "—Rain")
  title: Text = if not name.lower_ascii().starts_with("chapter") {
    name + subtitle
  } else if subtitle.is_empty() {
    ""
  } else {
    "Rain"
  }

  expect split("Before.\n{marks}{name}{subtitle}\nAfter.").pieces
    == [Piece { text: "Before." }, Piece { title, text: "After." }]
}

// ## Numbers

expect title_in("  CHAPTER TWENTY-ONE: Mr. Vane. Again ") == "Mr. Vane. Again"
expect title_in("Chapter Twenty-One") == ""
expect title_in("Chapter One Hundred and One") == ""
expect title_in("Chapter One Hundred and -- Home") is none

test "a title needs no punctuation after digits, and doesn't take their decimal part" {
  manuscript = """
    Chapter 1
    A
    Chapter 1.5
    B
    Chapter 2 The Letter: Part One
    Chapter 11 bankruptcy was the only way out.
    Chapter 2.5: Jack
    C
    Chapter 3. Home
    D
    Chapter Four The End
    E
    """

  expect split(manuscript).pieces == [
    Piece { text: "A" },
    Piece { text: "B" },
    Piece { title: "The Letter: Part One", text: "Chapter 11 bankruptcy was the only way out." },
    Piece { title: "Jack", text: "C" },
    Piece { title: "Home", text: "D\nChapter Four The End\nE" },
  ]
}

test "a heading in digits has just the title that was typed, whatever its number" (
  whole: u16,
  decimals: u8?,
) {
  number = if decimals is some(digits) { "{whole}.{digits}" } else { "{whole}" }
  name = each("Chapter", "CHAPTER", "## Chapter")
  expect title_in("{name} {number}") == "" and title_in("{name} {number}.") == ""
  for separator in [" ", "\t", ": ", ". ", " - ", "—"] {
    for title in ["Rain", "Élan", "I", "One", "Mr. Vane: Again", "Room 1.5 - Later"] {
      expect title_in("{name} {number}{separator}{title}") == title
    }
  }

  expect title_in("{name} {number}. 5 Minutes") == "5 Minutes"
}

test "without punctuation, only digits and then a capital make a heading" {
  number = each("11", "2.5", "Four", "Twenty-One", "IV")
  words = each("Rain fell.", "rain fell.", "élan", "(Rain)", "“Rain”", "9 Lives")
  is_heading = number[0].is_digit() and words == "Rain fell."
  expect is_heading == (title_in("Chapter {number} {words}") is not none)
}

// ## Dashes

expect title_in("Chapter IV — Café") == "Café"
expect title_in("Chapter 3 - Low tide") == "Low tide"
expect title_in("Chapter 2 -") == ""
expect title_in("Chapter Twenty - One") == "One"
expect title_in("Chapter 11-style bankruptcy loomed.") is none
expect title_in("Chapter - One") == "" and title_in("Chapter -- 1 - Home") == "Home"

expect title_in("Chapter 2: Wait--what?") == "Wait--what?"
expect title_in("Chapter 2 Wait--what?") == "Wait--what?"
expect title_in("Chapter 2: --Home") == "--Home"

test "hyphens may stand for the dash before a title" {
  heading = each(
    "Chapter 2--Home",
    "Chapter 2- Home",
    "Chapter 2 -Home",
    "Chapter 2 --- Home",
    "Chapter Twenty-One--Home",
  )
  expect title_in(heading) == "Home"
}

test "so may typographic hyphens, and one between no-break spaces" {
  dash = each("\u{a0}-\u{a0}", "\u{ff0d}\u{ff0d}", " \u{fe63} ")
  expect split("Rain.\nChapter 2{dash}Home\nSun.").pieces
    == [Piece { text: "Rain." }, Piece { title: "Home", text: "Sun." }]
}

type HyphenCount = Int where 1 <= it <= 6

test "a heading begins a chapter however its dash is typed, but a lone hyphen joins two words" (
  hyphens: HyphenCount,
  is_spaced_before: Bool,
  is_spaced_after: Bool,
) {
  (before, after) =
    (if is_spaced_before { " " } else { "" }, if is_spaced_after { " " } else { "" })
  dash = "{before}{"-".repeat(hyphens)}{after}"
  for name in ["Chapter 3", "## Chapter 2.5", "CHAPTER IV", "Chapter Twenty-One", "Epilogue"] {
    for words in ["Rain", "rain", "Mr. Vane: Again", "Wait--what?", "Well-Known - Liar"] {
      heading = "{name}{dash}{words}"
      title = if name == "Epilogue" { heading[..] } else { words }
      pieces = split("Before.\n{heading}\nAfter.").pieces
      if dash == "-" {
        expect pieces == [Piece { text: "Before.\n{heading}\nAfter." }]
      } else {
        expect pieces == [Piece { text: "Before." }, Piece { title, text: "After." }]
      }
    }
  }
}
