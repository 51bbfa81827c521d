expect spans("She *knew* it.").map(span => span.is_italic) == [false, true, false]
expect spans("2 * 3 * 4") == [Span { text: "2 * 3 * 4", is_italic: false }]
expect spans("D*mn") == [Span { text: "D*mn", is_italic: false }]
expect spans("F*ck this sh*t.") == [Span { text: "F*ck this sh*t.", is_italic: false }]
expect is_scene_break("* * *") and not is_scene_break("*No.*")
expect is_scene_break("\t***")

test "a line is set the same with any kind of space" {
  space = each(" ", "  ", "\t", "\u{a0}", "\u{202f}", "\u{2003}", "\u{3000}")
  for line in [" ***", "* * * ", " # ", "- - -"] { expect is_scene_break(line.replace(" ", space)) }
  expect spans("2 * 3 * 4".replace(" ", space)).all(span => not span.is_italic)
}

table Phrase  | typed: Str     | italic: Str {
  plain       | "rain,"        | ""
  word        | "*never*"      | "never"
  words       | "“*Not you.*”" | "Not you."
  syllable    | "abso*lute*ly" | "lute"
  starred_out | "d*mn"         | ""
  mostly_out  | "f***"         | ""
  first_out   | "*ss"          | ""
}

test "stars only go from a line where they were around italics" (phrases: List<Phrase>) {
  shown = spans(phrases.map(phrase => phrase.typed).join(" "))
  text = shown.map(span => span.text[..]).join("")
  meant = phrases.map(phrase => phrase.italic).filter(it => not it.is_empty())
  italics = shown.filter(span => span.is_italic).map(span => span.text[..])

  // A line with a starred-out word may be shown as it was typed.
  if phrases.any(it => it is :starred_out | :mostly_out | :first_out) and italics.is_empty() {
    expect text == phrases.map(phrase => phrase.typed).join(" ")
  } else {
    expect italics == meant
  }
}

test "two starred-out words with no space between them are shown as they were typed" {
  line = each(
    "“Oh, f*ck—sh*t—the oven!”",
    "F*ck…sh*t",
    "F*ck...sh*t",
    "f*ck/sh*t",
    "bat-sh*t-f*cking-crazy",
  )
  expect spans(line) == [Span { text: line, is_italic: false }]
}

fn italics_in(line: Str) -> List<Text> {
  spans(line).filter(span => span.is_italic).map(span => copy span.text)
}

test "italics may be inside one word, or around several" {
  (line, italic) = each(
    ("abso*lute*ly", "lute"),
    ("“Abso*lutely!*”", "lutely!"),
    ("could*n't*", "n't"),
    ("a *well-known* liar", "well-known"),
    ("I—*never*—did", "never"),
    ("*Wait…what?*", "Wait…what?"),
    ("m*therf*cker", "therf"),
  )
  expect italics_in(line) == [italic]
}
