import tasks
import test_tabs { css }
import server/scenarios
import ./account { joined }
import ./books
import ./helpers { add_book, book_with_chapters, heading_of, read_on, revise, revision, titles }
import ./main { play }
import ./reading
import ./samples { ann_and_bo }

with scenarios

expect count_words("She left — again.\n\n* * *\nCafé  closed") == 5
expect count_words("Mr.\u{a0}Vane") == 2

test "any kind of space parts two words" {
  space = each(" ", "  ", "\t", "\u{a0}", "\u{202f}", "\u{2003}", "\u{3000}")
  expect count_words(" She left — again. ".replace(" ", space)) == 3
}

test "chapters can be moved and deleted" {
  play(() => {
    ann = joined("ann")
    book = book_with_chapters(ann, 3)
    (first, last) = (heading_of(ann, book, 1), heading_of(ann, book, 3))
    ann.send(Server.chapters.move(book, last.id, first.id))
    expect titles(ann, book) == ["Part 3", "Part 1", "Part 2"]
    ann.send(Server.chapters.move(book, first.id, none))
    ann.send(Server.chapters.move(book, first.id, first.id))
    expect titles(ann, book) == ["Part 3", "Part 2", "Part 1"]

    ann.send(Server.chapters.delete(book, Seen.of(last)))
    expect ann.send(Server.chapters.move(book, first.id, last.id)) fails e
      and e.message == "That chapter has been deleted."
    expect titles(ann, book) == ["Part 2", "Part 1"]
  })
}

test "a chapter that was rewritten elsewhere isn't overwritten or deleted unseen" {
  play(() => {
    ann = joined("ann")
    book = book_with_chapters(ann, 1)
    seen = heading_of(ann, book, 1)
    late = revision(ann, book, 1, Writing { title: "Part 1", text: "Other" })
    revise(ann, book, 1, Writing { title: "Part 1", text: "New" })

    expect ann.send(late) fails e and e.code == "changed_elsewhere"
    expect ann.send(Server.chapters.delete(book, Seen.of(seen))) fails e
      and e.code == "changed_elsewhere"
  })
}

test "a chapter that anyone has opened can't be moved, deleted or pushed along" {
  play(() => {
    (ann, book, bo) = ann_and_bo()
    (second, third) = (heading_of(ann, book, 2), heading_of(ann, book, 3))
    read_on(bo, book, [3])
    bo.send(Server.reading.open(book, 2))
    for call in [
      Server.chapters.move(book, second.id, none),
      Server.chapters.move(book, third.id, second.id),
      Server.chapters.delete(book, Seen.of(second)),
    ] {
      expect ann.send(call) fails e
        and e.message == "A reader has opened chapter 2, so it has to stay where it is."
    }

    ann.send(Server.chapters.delete(book, Seen.of(third)))
  })
}

test "if a chapter is deleted just as a reader opens it, one of them is refused" {
  play(() => {
    (ann, book, bo) = ann_and_bo()
    read_on(bo, book, [3, 3])
    deleting = Server.chapters.delete(book, Seen.of(heading_of(ann, book, 3)))
    simulate(only: [], () => {
      replies = tasks.map_index(2, i => {
        if i == 0 { ann.post_call(deleting) } else { bo.post_call(Server.reading.open(book, 3)) }
      })

      statuses = (replies[0].status(), replies[1].status())
      expect statuses == if titles(ann, book).size == 2 { (200, 404) } else { (403, 200) }
    })
  })
}

test "a book holds 200 chapters and no more" {
  play(() => {
    ann = joined("ann")
    book = book_with_chapters(ann, 200)
    expect ann.send(Server.chapters.add(book, [Writing { title: "", text: "More" }])) fails e
      and e.message == "A book can have at most 200 chapters."
  })
}

test "an author can't reach someone else's chapter through a book of her own" {
  play(() => {
    (ann, mal) = (joined("ann"), joined("mal"))
    (anns, mals) = (book_with_chapters(ann, 1), book_with_chapters(mal, 1))
    (book, chapter) = (each(anns, mals), heading_of(ann, anns, 1))
    expect mal.send(Server.chapters.one(book, chapter.id)) fails e and e.kind is :not_found
    expect mal.send(Server.chapters.delete(book, Seen.of(chapter))) fails e and e.kind is :not_found
  })
}

// ## Through the page

test "an author writes a chapter, revises it, and deletes it" with test_tabs {
  play(() => {
    ann = joined("ann")
    tab = ann.open_tab("/books/{book_with_chapters(ann, 1)}/chapters")
    tab.click("Add a chapter")
    tab.click("Add chapter")
    expect tab.has_text(css("form"), "Enter the chapter's text")
    tab.type("Text", "It rained all week.")
    tab.click("Add chapter")
    expect tab.texts(css(".chapter a")) == ["Chapter 1: Part 1", "Chapter 2"]
    expect tab.texts(css(".totals")) == ["2 chapters, 7 words"]

    tab.click("Chapter 2")
    tab.type("Title (optional)", "Rain")
    tab.type("Text", "Rain.")
    tab.click("Save")
    expect tab.texts(css(".chapter small")) == ["3 words", "1 word"]

    tab.click("Delete chapter 1")
    tab.click("Delete")
    expect tab.texts(css(".chapter a")) == ["Chapter 1: Rain"]
  })
}

test "a chapter that's half written survives a reload" with test_tabs {
  play(() => {
    ann = joined("ann")
    tab = ann.open_tab("/books/{add_book(ann)}/chapters/new")
    tab.type("Text", "It rained")
    tab.reload()
    expect tab.value("Text") == "It rained"
  })
}

test "an author moves a chapter with the keys, and marks the book as complete" with test_tabs {
  play(() => {
    ann = joined("ann")
    book = book_with_chapters(ann, 3)
    tab = ann.open_tab("/books/{book}/chapters")
    tab.focus("Move Chapter 1: Part 1")
    for key in ["space", "arrowdown", "space"] { tab.press(key) }
    expect titles(ann, book) == ["Part 2", "Part 1", "Part 3"]
    expect tab.texts(css(".chapter a"))[0] == "Chapter 1: Part 2"

    tab.click("The book is complete")
    expect ann.send(Server.books.one(book)).is_complete
  })
}
