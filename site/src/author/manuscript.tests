expect title_in("Chapter 12") == ""
expect title_in("  CHAPTER TWENTY-ONE: Mr. Vane. Again ") == "Mr. Vane. Again"
expect title_in("Chapter IV — Café") == "Café"
expect title_in("Chapter 3 - Low tide") == "Low tide"
expect title_in("# The Letter") == "The Letter"
expect title_in("# Chapter 2. Rain") == "Rain"
expect title_in("Epilogue") == "Epilogue"

test "prose and scene breaks aren't headings" {
  line = each("Chapter one was the worst.", "Chapter and verse.", "Chapter .", "# # #", "#", "")
  expect title_in(line) is none
}

test "a manuscript is split at its headings, and loses no text" {
  pieces = split("For Jo\r\nChapter 1\nChapter 1: Rain\n\nIt rained.\n\nStill.\nChapter 2\nSun.\n")
  expect pieces == [
    Piece { text: "For Jo" },
    Piece { title: "Rain", text: "It rained.\n\nStill." },
    Piece { text: "Sun." },
  ]
  expect split(" \n").is_empty()
}
