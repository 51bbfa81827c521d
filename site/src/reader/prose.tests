expect spans("She *knew* it.").map(span => span.is_italic) == [false, true, false]
expect spans("2 * 3 * 4") == [Span { text: "2 * 3 * 4", is_italic: false }]
expect spans("D*mn") == [Span { text: "D*mn", is_italic: false }]
expect spans("F*ck this sh*t.") == [Span { text: "F*ck this sh*t.", is_italic: false }]
expect is_scene_break("* * *") and not is_scene_break("*No.*")
expect is_scene_break("\t***")

test "a line is set the same with any kind of space" {
  space = each(" ", "  ", "\t", "\u{a0}", "\u{202f}", "\u{2003}", "\u{3000}")
  for line in [" ***", "* * * ", " # ", "- - -"] { expect is_scene_break(line.replace(" ", space)) }
  expect spans("2 * 3 * 4".replace(" ", space)).all(span => not span.is_italic)
}

table Phrase  | typed: Str     | italic: Str {
  plain       | "rain,"        | ""
  word        | "*never*"      | "never"
  words       | "“*Not you.*”" | "Not you."
  syllable    | "abso*lute*ly" | "lute"
  starred_out | "d*mn"         | ""
  mostly_out  | "f***"         | ""
  first_out   | "*ss"          | ""
}

test "stars only go from a line where they were around italics" (phrases: List<Phrase>) {
  shown = spans(phrases.map(phrase => phrase.typed).join(" "))
  text = shown.map(span => span.text[..]).join("")
  meant = phrases.map(phrase => phrase.italic).filter(it => not it.is_empty())
  italics = shown.filter(span => span.is_italic).map(span => span.text[..])

  // A line with a starred-out word may be shown as it was typed.
  if phrases.any(it => it is :starred_out | :mostly_out | :first_out) and italics.is_empty() {
    expect text == phrases.map(phrase => phrase.typed).join(" ")
  } else {
    expect italics == meant
  }
}

test "two starred-out words with no space between them are shown as they were typed" {
  line = each(
    "“Oh, f*ck—sh*t—the oven!”",
    "F*ck…sh*t",
    "F*ck...sh*t",
    "f*ck/sh*t",
    "bat-sh*t-f*cking-crazy",
  )
  expect spans(line) == [Span { text: line, is_italic: false }]
}

fn italics_in(line: Str) -> List<Text> {
  spans(line).filter(span => span.is_italic).map(span => copy span.text)
}

test "italics may be inside one word, or around several" {
  (line, italic) = each(
    ("abso*lute*ly", "lute"),
    ("“Abso*lutely!*”", "lutely!"),
    ("could*n't*", "n't"),
    ("a *well-known* liar", "well-known"),
    ("I—*never*—did", "never"),
    ("*Wait…what?*", "Wait…what?"),
    ("m*therf*cker", "therf"),
  )
  expect italics_in(line) == [italic]
}

table Gap  | typed: Str {
  space    | " "
  dash     | "—"
  hyphen   | "-"
  ellipsis | "…"
  period   | "."
  comma    | ","
  slash    | "/"
  bang     | "!"
  quote    | "”"
  bracket  | "("
  plus     | "+"
}

test "a star in the middle of a word never pairs with one in another, whatever parts them" (
  first_gap: Gap,
  more_gaps: List<Gap>,
) {
  gap = ([first_gap] + more_gaps).map(it => it.typed).join("")
  (first, second) = each(
    ("f*ck", "sh*t"),
    ("f*ckin’", "m*rdé"),
    ("f*ck", "*ss"),
    ("f*ck", "shi*"),
    ("*ss", "sh*t"),
    ("shi*", "f*ck"),
  )
  line = "Oh, {first}{gap}{second}!"
  expect spans(line) == [Span { text: line, is_italic: false }]
  expect italics_in("Oh, *no{gap}never*!") == ["no{gap}never"]
}

test "a word is still one with an apostrophe or an unseen character in it, or punctuation after it" {
  inside = each("n't", "n’t", "n\u{ad}t", "n\u{200d}t", "e\u{301}t", "nt!’", "nt\u{2764}\u{fe0f}")
  expect italics_in("could*{inside}*") == [inside]
}
