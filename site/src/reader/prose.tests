expect spans("She *knew* it.").map(span => span.is_italic) == [false, true, false]
expect spans("2 * 3 * 4") == [Span { text: "2 * 3 * 4", is_italic: false }]
expect spans("D*mn") == [Span { text: "D*mn", is_italic: false }]
expect spans("F*ck this sh*t.") == [Span { text: "F*ck this sh*t.", is_italic: false }]
expect is_scene_break("* * *") and not is_scene_break("*No.*")
expect is_scene_break("\t***")

test "a line is set the same with any kind of space" {
  space = each(" ", "  ", "\t", "\u{a0}", "\u{202f}", "\u{2003}", "\u{3000}")
  for line in [" ***", "* * * ", " # ", "- - -"] { expect is_scene_break(line.replace(" ", space)) }
  expect spans("2 * 3 * 4".replace(" ", space)).all(span => not span.is_italic)
}
