test "a manuscript is split at its headings, and loses no text" {
  found = split("For Jo\r\nChapter 1\nChapter 1: Rain\n\nIt rained.\n\nStill.\nChapter 2\nSun.\n")
  expect found.pieces == [
    Piece { text: "For Jo" },
    Piece { title: "Rain", text: "It rained.\n\nStill." },
    Piece { text: "Sun." },
  ]
  expect found.left_out == ["Chapter 1"]
  expect split(" \n").pieces.is_empty()
}

type Line = prose | blank | numbered | marked | disguised

test "each line of a paste is a title, is in a chapter, or is listed as left out" (
  lines: List<Line>,
) {
  var manuscript = ""
  for index, line in lines {
    manuscript.add(match line {
      :prose => "Line {index}!\n"
      :blank => "\n"
      :numbered => "Chapter 1: Line {index}!\n"
      :marked => "# Line {index}!\n"
      :disguised => "\u{200e}Chapter\u{200b} 1\u{2011}\u{2011}Line {index}!\n"
    })
  }

  Split { pieces, left_out } = split(manuscript)
  shown = pieces.flat_map(piece => "{piece.title}\n{piece.text}".lines().map(it => Text(it)))
  for index, line in lines {
    if line is :blank { continue }
    expect (shown + left_out).count(it => it.ends_with("Line {index}!")) == 1
    if line is :prose { expect shown.has("Line {index}!") }
  }
}

test "an epilogue with a title isn't run into the last chapter" {
  expect split("Chapter 9\nRain.\nEpilogue: One year later\nTwins.").pieces
    == [Piece { text: "Rain." }, Piece { title: "Epilogue: One year later", text: "Twins." }]
}

expect split("# Tides\n## Chapter 1\nRain.\n## Chapter 2\nSun.").pieces.size == 2
expect split("\u{200b}\nChapter 1\nRain.").pieces == [Piece { text: "Rain." }]

test "nothing that looks empty becomes a chapter" {
  blank = each("", "\t", "\u{a0}", "\u{200b}", "\u{200d}", "\u{2060}", "\u{feff}", "\u{200e}")
  expect split("{blank}\nChapter 1\n{blank}\nChapter 2\nRain.")
    == Split { pieces: [Piece { text: "Rain." }], left_out: ["Chapter 1"] }
}
