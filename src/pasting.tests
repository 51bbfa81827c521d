// The paste screen. How a manuscript is split is tested beside it, in site/src/author/.
import test_tabs { css, role }
import server/scenarios
import ./account { joined }
import ./helpers { add_book, book_with_chapters, new_reader, titles }
import ./main { play }
import ./reading

with scenarios

test "a pasted manuscript is previewed, and added once whatever the network does" with test_tabs {
  play(() => {
    ann = joined("ann")
    book = book_with_chapters(ann, 1)
    tab = ann.open_tab("/books/{book}/chapters/paste")
    tab.type("Manuscript", "Chapter 2: Rain\nIt rained.\nChapter 3\nSun.")
    expect tab.texts(css(".found small")) == ["It rained.", "Sun."]
    expect tab.has_text(css(".found"), "Chapter 2: Rain")
    tab.set_network(each(:ok, :lost_reply(1)))
    tab.click("Add 2 chapters")
    test_tabs.wait(45s)
    expect titles(ann, book) == ["Part 1", "Rain", ""]
  })
}

test "a paste is split at headings with two hyphens, so chapter 1 spoils nothing" with test_tabs {
  play(() => {
    ann = joined("ann")
    book = add_book(ann)
    manuscript = """
      Chapter 1
      Rain.
      Chapter 2 -- The Twin
      He was her twin.
      Epilogue -- A Year Later
      They married.
      """

    tab = ann.open_tab("/books/{book}/chapters/paste")
    tab.type("Manuscript", manuscript)
    tab.click(css("form .primary"))
    expect titles(ann, book) == ["", "The Twin", "Epilogue -- A Year Later"]

    bo = new_reader(ann, book, "bo")
    bo.send(Server.reading.open(book, 1))
    expect bo.send(Server.reading.chapter_text(book, 1)) == "Rain."
  })
}

test "the preview of a paste shows the lines that won't be in any chapter" with test_tabs {
  play(() => {
    ann = joined("ann")
    tab = ann.open_tab("/books/{add_book(ann)}/chapters/paste")
    tab.type("Manuscript", "Chapter 1\nShe read his list.\n# of dates: 3\nChapter 2\nSun.")
    expect tab.texts(css(".lines-left-out li")) == ["# of dates: 3"]
    tab.type("Manuscript", "Chapter 1\nShe read his list.\nDates: 3\nChapter 2\nSun.")
    expect tab.count(css(".lines-left-out")) == 0
  })
}

test "a title that only its unseen characters make too long is named, and isn't cut"
    with test_tabs {
  play(() => {
    ann = joined("ann")
    book = add_book(ann)
    title = "{"a\u{200b}".repeat(60)}a"
    tab = ann.open_tab("/books/{book}/chapters/paste")
    tab.type("Manuscript", "Rain.\nChapter 2: {title}\nSun.")
    tab.click("Add 2 chapters")
    expect tab.texts(role(:alert)) == [
      "The title “{title}” is over 120 characters, counting some that show nothing. Type it again.",
    ]
    expect titles(ann, book).is_empty()
  })
}

test "a paste with a chapter that's too long adds nothing, and stays on the screen" with test_tabs {
  play(() => {
    ann = joined("ann")
    book = add_book(ann)
    manuscript = "Chapter 1\nRain.\nChapter 2\n{"a".repeat(200_001)}"
    tab = ann.open_tab("/books/{book}/chapters/paste")
    tab.paste("Manuscript", manuscript)
    tab.click("Add 2 chapters")
    expect tab.texts(role(:alert))
      == ["A chapter is over 200,000 characters. Add a heading to split it."]
    expect tab.value("Manuscript") == manuscript and titles(ann, book).is_empty()
  })
}

const paste_too_large = "One paste can add up to 8 MB. Paste it in parts."

test "a paste of over 8 MB is refused in plain words, and stays on the screen" with test_tabs {
  set_time_limit(2m)
  play(() => {
    ann = joined("ann")
    book = add_book(ann)
    manuscript = "Chapter 1\n{"a".repeat(200_000)}\n".repeat(45)
    tab = ann.open_tab("/books/{book}/chapters/paste")
    tab.paste("Manuscript", manuscript)
    tab.click("Add 45 chapters")
    expect tab.texts(role(:alert)) == [paste_too_large]
    expect tab.value("Manuscript") == manuscript and titles(ann, book).is_empty()
  })
}

// A letter may take several bytes, and a quotation mark takes two as it's sent.
test "a paste is added or is said to be over 8 MB, whatever its letters and headings"
    with test_tabs {
  set_time_limit(3m)
  play(() => {
    ann = joined("ann")
    book = add_book(ann)
    (letter, length, count, is_added) = each(
      ("a", 200_000, 39, true),
      ("a", 200_000, 40, false),
      ("é", 200_000, 21, false),
      ("a\"", 100_000, 27, false),
      ("a", 8_000_001, 1, false),
    )

    tab = ann.open_tab("/books/{book}/chapters/paste")
    tab.paste("Manuscript", "Chapter 1\n{letter.repeat(length)}\n".repeat(count))
    tab.click(css("form .primary"))
    expect is_added != tab.is_visible(paste_too_large)
    expect titles(ann, book).size == if is_added { count } else { 0 }
  })
}
