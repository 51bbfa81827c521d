// Spaces, typographic hyphens and characters that show nothing, as they affect a paste.
import ./headings { title_in }
import ./manuscript { Piece, Split, split }

expect title_in("Chapter\u{a0}2") == ""
expect title_in("Chapter\u{200b} 4: Home") == "Home"

test "a heading reads the same with any kind of space" {
  space = each(" ", "  ", "\t", "\u{a0}", "\u{202f}", "\u{2003}", "\u{3000}")
  heading = each(
    "Chapter 3",
    " Chapter Twenty One : Low tide ",
    "Chapter 3 - Rain",
    "# The Letter",
    "## Prologue - Rain",
  )
  expect title_in(heading) is not none
  expect title_in(heading.replace(" ", space)) == title_in(heading)
}

test "a heading that only looks right begins a chapter" {
  heading = each(
    "Chapter 2\u{200b}",
    "\u{200b}Chapter 2",
    "\u{200e}Chapter 2",
    "Chap\u{ad}ter 2",
    "Chapter Twenty\u{2010}One",
    "Chapter Twenty\u{2011}One",
  )
  expect split("Rain.\n{heading}\nSun.").pieces == [Piece { text: "Rain." }, Piece { text: "Sun." }]
}

test "a chapter's title and text keep their joiners and typographic hyphens" {
  (title, text) = ("The \u{1f469}\u{200d}\u{1f373} Cook", "well\u{2011}known\u{200b} liar")
  expect split("Chapter 3: {title}\n{text}").pieces == [Piece { title, text }]
}

test "a title loses what shows nothing at its ends, but not part of its last emoji" {
  expect title_in("Chapter 2: \u{200e} Home \u{200b}") == "Home"
  expect title_in("\u{200e}Prologue\u{200e}") == "Prologue"
  expect title_in("Chapter 2: Love \u{2764}\u{fe0f}\u{200b}") == "Love \u{2764}\u{fe0f}"
}

// Joiners, direction marks, a soft hyphen, a byte order mark, a variation selector, a filler that
// counts as a letter, a tag and two controls.
const unseen_chars = "\u{200b}\u{200c}\u{200d}\u{2060}\u{200e}\u{200f}\u{61c}\u{202a}\u{2069}\u{ad}\u{feff}\u{fe0f}\u{34f}\u{3164}\u{e0067}\u{0}\u{1f}"

// What the author sees of the text.
fn seen(text: Str) -> Text {
  var shown = ""
  for c in text.chars {
    if not unseen_chars.contains("{c}") { shown.push_char(c) }
  }

  shown.replace("\u{2010}", "-").replace("\u{2011}", "-")
}

// Each pair picks a place in the line, and an unseen character to put there.
fn disguised(line: Str, hyphen_as: Str, insertions: [(u8, u8)]) -> Text {
  var chars = line.replace("-", hyphen_as).char_list()
  unseen = unseen_chars.char_list()
  for (place, kind) in insertions {
    chars.insert(Int(place) % (chars.size + 1), unseen[Int(kind) % unseen.size])
  }

  chars.map(c => "{c}").join("")
}

test "two pastes that look the same are split the same" (insertions: List<(u8, u8)>) {
  hyphen_as = each("-", "\u{2010}", "\u{2011}")
  for line in [
    "Chapter 12",
    " Chapter Twenty-One -- Low tide ",
    "Chapter 2.5 Élan",
    "## Chapter IV. Well-Known",
    "Epilogue - Rain",
    "# The Letter",
    "# {"a".repeat(118)}",
    "# {"a".repeat(119)}",
    "Chapter 11-style bankruptcy loomed.",
    "Chapter2",
    "#Rain",
    "# * *",
    "",
  ] {
    typed = disguised(line, hyphen_as, insertions)
    for (above, below) in [("Rain.\n", "\nSun."), ("Chapter 1\n", "\nChapter 3\nSun.")] {
      Split { pieces, left_out } = split("{above}{typed}{below}")
      looks = Split {
        pieces: pieces.map(it => Piece { title: seen(it.title), text: seen(it.text) }),
        left_out: left_out.map(it => Text(seen(it).trim())),
      }

      expect looks == split("{above}{line}{below}")
    }
  }
}

test "a chapter's text and the inside of its title are as they were typed" (
  insertions: List<(u8, u8)>,
) {
  words = "A{disguised(" well-known ", each("-", "\u{2010}", "\u{2011}"), insertions)}liar"
  for name in ["Chapter 3:", "Chapter 3", "\u{200e}Chapter Twenty\u{2011}One --", "#"] {
    expect split("{name} {words}\n{words}").pieces == [Piece { title: words, text: words }]
  }
}
