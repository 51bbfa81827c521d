// ## Splitting

test "a manuscript is split at its headings, and loses no text" {
  found = split("For Jo\r\nChapter 1\nChapter 1: Rain\n\nIt rained.\n\nStill.\nChapter 2\nSun.\n")
  expect found.pieces == [
    Piece { text: "For Jo" },
    Piece { title: "Rain", text: "It rained.\n\nStill." },
    Piece { text: "Sun." },
  ]
  expect found.left_out == ["Chapter 1"]
  expect split(" \n").pieces.is_empty()
}

type Line = prose | blank | numbered | marked | disguised

test "each line of a paste is a title, is in a chapter, or is listed as left out" (
  lines: List<Line>,
) {
  var manuscript = ""
  for index, line in lines {
    manuscript.add(match line {
      :prose => "Line {index}!\n"
      :blank => "\n"
      :numbered => "Chapter 1: Line {index}!\n"
      :marked => "# Line {index}!\n"
      :disguised => "\u{200e}Chapter\u{200b} 1\u{2011}\u{2011}Line {index}!\n"
    })
  }

  Split { pieces, left_out } = split(manuscript)
  shown = pieces.flat_map(piece => "{piece.title}\n{piece.text}".lines().map(it => Text(it)))
  for index, line in lines {
    if line is :blank { continue }
    expect (shown + left_out).count(it => it.ends_with("Line {index}!")) == 1
    if line is :prose { expect shown.has("Line {index}!") }
  }
}

test "an epilogue with a title isn't run into the last chapter" {
  expect split("Chapter 9\nRain.\nEpilogue: One year later\nTwins.").pieces
    == [Piece { text: "Rain." }, Piece { title: "Epilogue: One year later", text: "Twins." }]
}

expect split("# Tides\n## Chapter 1\nRain.\n## Chapter 2\nSun.").pieces.size == 2
expect split("\u{200b}\nChapter 1\nRain.").pieces == [Piece { text: "Rain." }]

test "nothing that looks empty becomes a chapter" {
  blank = each("", "\t", "\u{a0}", "\u{200b}", "\u{200d}", "\u{2060}", "\u{feff}", "\u{200e}")
  expect split("{blank}\nChapter 1\n{blank}\nChapter 2\nRain.")
    == Split { pieces: [Piece { text: "Rain." }], left_out: ["Chapter 1"] }
}

// ## Names and marks

expect title_in("Chapter 12") == ""
expect title_in("# The Letter") == "The Letter"
expect title_in("# Chapter 2. Rain") == "Rain"
expect title_in("Epilogue") == "Epilogue"
expect ["chapter 3", "prologue", "epilogue"].all(line => title_in(line) is not none)
expect title_in("Chapter 2: Chapter 2") == "Chapter 2"

expect title_in("Bonus Epilogue") is none
expect title_in("# Bonus Epilogue") == "Bonus Epilogue"
expect title_in("## Bonus Epilogue") is none

test "prose and scene breaks aren't headings" {
  line = each(
    "Chapter one was the worst.",
    "Chapter and verse.",
    "Chapter .",
    "# # #",
    "#",
    "",
    "Chapter one and two. Both dull.",
    "Prologue. That's all it was.",
    "Prologues: who needs them?",
    "## Later that night",
  )
  expect title_in(line) is none
}

test "a heading begins a chapter, however its marks, name and title are combined" {
  marks = each("", "# ", "## ", "### ")
  name = each(
    "Chapter 3",
    "CHAPTER IV",
    "Chapter Twenty-One",
    "Chapter one hundred and ten",
    "Prologue",
    "EPILOGUE",
  )
  subtitle = each("", ": Rain", " - Rain", " – Rain", "—Rain")
  title: Text = if not name.lower_ascii().starts_with("chapter") {
    name + subtitle
  } else if subtitle.is_empty() {
    ""
  } else {
    "Rain"
  }

  expect split("Before.\n{marks}{name}{subtitle}\nAfter.").pieces
    == [Piece { text: "Before." }, Piece { title, text: "After." }]
}

// ## Numbers

expect title_in("  CHAPTER TWENTY-ONE: Mr. Vane. Again ") == "Mr. Vane. Again"
expect title_in("Chapter Twenty-One") == ""
expect title_in("Chapter One Hundred and One") == ""
expect title_in("Chapter One Hundred and -- Home") is none

test "a title needs no punctuation after digits, and doesn't take their decimal part" {
  manuscript = """
    Chapter 1
    A
    Chapter 1.5
    B
    Chapter 2 The Letter: Part One
    Chapter 11 bankruptcy was the only way out.
    Chapter 2.5: Jack
    C
    Chapter 3. Home
    D
    Chapter Four The End
    E
    """

  expect split(manuscript).pieces == [
    Piece { text: "A" },
    Piece { text: "B" },
    Piece { title: "The Letter: Part One", text: "Chapter 11 bankruptcy was the only way out." },
    Piece { title: "Jack", text: "C" },
    Piece { title: "Home", text: "D\nChapter Four The End\nE" },
  ]
}

test "a heading in digits has just the title that was typed, whatever its number" (
  whole: u16,
  decimals: u8?,
) {
  number = if decimals is some(digits) { "{whole}.{digits}" } else { "{whole}" }
  name = each("Chapter", "CHAPTER", "## Chapter")
  expect title_in("{name} {number}") == "" and title_in("{name} {number}.") == ""
  for separator in [" ", "\t", ": ", ". ", " - ", "—"] {
    for title in ["Rain", "Élan", "I", "One", "Mr. Vane: Again", "Room 1.5 - Later"] {
      expect title_in("{name} {number}{separator}{title}") == title
    }
  }

  expect title_in("{name} {number}. 5 Minutes") == "5 Minutes"
}

test "without punctuation, only digits and then a capital make a heading" {
  number = each("11", "2.5", "Four", "Twenty-One", "IV")
  words = each("Rain fell.", "rain fell.", "élan", "(Rain)", "“Rain”", "9 Lives")
  is_heading = number[0].is_digit() and words == "Rain fell."
  expect is_heading == (title_in("Chapter {number} {words}") is not none)
}

// ## Dashes

expect title_in("Chapter IV — Café") == "Café"
expect title_in("Chapter 3 - Low tide") == "Low tide"
expect title_in("Chapter 2 -") == ""
expect title_in("Chapter Twenty - One") == "One"
expect title_in("Chapter 11-style bankruptcy loomed.") is none
expect title_in("Chapter - One") == "" and title_in("Chapter -- 1 - Home") == "Home"

expect title_in("Chapter 2: Wait--what?") == "Wait--what?"
expect title_in("Chapter 2 Wait--what?") == "Wait--what?"
expect title_in("Chapter 2: --Home") == "--Home"

test "hyphens may stand for the dash before a title" {
  heading = each(
    "Chapter 2--Home",
    "Chapter 2- Home",
    "Chapter 2 -Home",
    "Chapter 2 --- Home",
    "Chapter Twenty-One--Home",
  )
  expect title_in(heading) == "Home"
}

test "so may typographic hyphens, and one between no-break spaces" {
  dash = each("\u{a0}-\u{a0}", "\u{ff0d}\u{ff0d}", " \u{fe63} ")
  expect split("Rain.\nChapter 2{dash}Home\nSun.").pieces
    == [Piece { text: "Rain." }, Piece { title: "Home", text: "Sun." }]
}

type HyphenCount = Int where 1 <= it <= 6

test "a heading begins a chapter however its dash is typed, but a lone hyphen joins two words" (
  hyphens: HyphenCount,
  is_spaced_before: Bool,
  is_spaced_after: Bool,
) {
  (before, after) =
    (if is_spaced_before { " " } else { "" }, if is_spaced_after { " " } else { "" })
  dash = "{before}{"-".repeat(hyphens)}{after}"
  for name in ["Chapter 3", "## Chapter 2.5", "CHAPTER IV", "Chapter Twenty-One", "Epilogue"] {
    for words in ["Rain", "rain", "Mr. Vane: Again", "Wait--what?", "Well-Known - Liar"] {
      heading = "{name}{dash}{words}"
      title = if name == "Epilogue" { heading[..] } else { words }
      pieces = split("Before.\n{heading}\nAfter.").pieces
      if dash == "-" {
        expect pieces == [Piece { text: "Before.\n{heading}\nAfter." }]
      } else {
        expect pieces == [Piece { text: "Before." }, Piece { title, text: "After." }]
      }
    }
  }
}

// ## Spaces, and characters that show nothing

expect title_in("Chapter\u{a0}2") == ""
expect title_in("Chapter\u{200b} 4: Home") == "Home"

test "a heading reads the same with any kind of space" {
  space = each(" ", "  ", "\t", "\u{a0}", "\u{202f}", "\u{2003}", "\u{3000}")
  heading = each(
    "Chapter 3",
    " Chapter Twenty One : Low tide ",
    "Chapter 3 - Rain",
    "# The Letter",
    "## Prologue - Rain",
  )
  expect title_in(heading) is not none
  expect title_in(heading.replace(" ", space)) == title_in(heading)
}

test "a heading that only looks right begins a chapter" {
  heading = each(
    "Chapter 2\u{200b}",
    "\u{200b}Chapter 2",
    "\u{200e}Chapter 2",
    "Chap\u{ad}ter 2",
    "Chapter Twenty\u{2010}One",
    "Chapter Twenty\u{2011}One",
  )
  expect split("Rain.\n{heading}\nSun.").pieces == [Piece { text: "Rain." }, Piece { text: "Sun." }]
}

test "a chapter's title and text keep their joiners and typographic hyphens" {
  (title, text) = ("The \u{1f469}\u{200d}\u{1f373} Cook", "well\u{2011}known\u{200b} liar")
  expect split("Chapter 3: {title}\n{text}").pieces == [Piece { title, text }]
}

test "a title loses what shows nothing at its ends, but not part of its last emoji" {
  expect title_in("Chapter 2: \u{200e} Home \u{200b}") == "Home"
  expect title_in("\u{200e}Prologue\u{200e}") == "Prologue"
  expect title_in("Chapter 2: Love \u{2764}\u{fe0f}\u{200b}") == "Love \u{2764}\u{fe0f}"
}

// Joiners, direction marks, a soft hyphen, a byte order mark, a variation selector, a filler that
// counts as a letter, a tag and two controls.
const unseen_chars = "\u{200b}\u{200c}\u{200d}\u{2060}\u{200e}\u{200f}\u{61c}\u{202a}\u{2069}\u{ad}\u{feff}\u{fe0f}\u{34f}\u{3164}\u{e0067}\u{0}\u{1f}"

// What the author sees of the text.
fn seen(text: Str) -> Text {
  var shown = ""
  for c in text.chars {
    if not unseen_chars.contains("{c}") { shown.push_char(c) }
  }

  shown.replace("\u{2010}", "-").replace("\u{2011}", "-")
}

// Each pair picks a place in the line, and an unseen character to put there.
fn disguised(line: Str, hyphen_as: Str, insertions: [(u8, u8)]) -> Text {
  var chars = line.replace("-", hyphen_as).char_list()
  unseen = unseen_chars.char_list()
  for (place, kind) in insertions {
    chars.insert(Int(place) % (chars.size + 1), unseen[Int(kind) % unseen.size])
  }

  chars.map(c => "{c}").join("")
}

test "two pastes that look the same are split the same" (insertions: List<(u8, u8)>) {
  hyphen_as = each("-", "\u{2010}", "\u{2011}")
  for line in [
    "Chapter 12",
    " Chapter Twenty-One -- Low tide ",
    "Chapter 2.5 Élan",
    "## Chapter IV. Well-Known",
    "Epilogue - Rain",
    "# The Letter",
    "# {"a".repeat(118)}",
    "# {"a".repeat(119)}",
    "Chapter 11-style bankruptcy loomed.",
    "Chapter2",
    "#Rain",
    "# * *",
    "",
  ] {
    typed = disguised(line, hyphen_as, insertions)
    for (above, below) in [("Rain.\n", "\nSun."), ("Chapter 1\n", "\nChapter 3\nSun.")] {
      Split { pieces, left_out } = split("{above}{typed}{below}")
      looks = Split {
        pieces: pieces.map(it => Piece { title: seen(it.title), text: seen(it.text) }),
        left_out: left_out.map(it => Text(seen(it).trim())),
      }

      expect looks == split("{above}{line}{below}")
    }
  }
}

test "a chapter's text and the inside of its title are as they were typed" (
  insertions: List<(u8, u8)>,
) {
  words = "A{disguised(" well-known ", each("-", "\u{2010}", "\u{2011}"), insertions)}liar"
  for name in ["Chapter 3:", "Chapter 3", "\u{200e}Chapter Twenty\u{2011}One --", "#"] {
    expect split("{name} {words}\n{words}").pieces == [Piece { title: words, text: words }]
  }
}
