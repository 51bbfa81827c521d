import test_tabs { css }
import server/scenarios { becomes_true }
import ./feedback
import ./helpers {
  code_of, guess_of, journal_of, new_reader, read_on, reader_id, set_removed, set_twist,
}
import ./invitations
import ./main { play }
import ./reading
import ./results
import ./quitting
import ./samples { ann_and_bo, tested_book }

with scenarios

test "a removed reader is shut out but hasn't quit, and comes back to the same place" {
  play(() => {
    (ann, book, bo) = ann_and_bo()
    read_on(bo, book, [4])
    bo.send(Server.reading.open(book, 2))
    set_removed(ann, book, "bo", true)

    expect bo.send(Server.reading.shelf()).is_empty()
    expect bo.send(Server.reading.chapter_text(book, 1)) fails e and e.kind is :forbidden
    for call in [
      Server.reading.react(book, 2, 3, "Rain"),
      Server.quitting.give_up(book, 2, :other),
      Server.invitations.join(book, code_of(ann, book)),
    ] {
      expect bo.send(call) fails e and e.message == "The author has removed you from this book."
    }

    results = ann.send(Server.results.summary(book))
    expect results.standings == [:removed] and results.chapters[0].ratings == [4]
    expect results.chapters.all(it => it.quit == 0 and it.resting == 0)

    set_removed(ann, book, "bo", false)
    expect journal_of(bo, book).chapters.size == 2
  })
}

test "a reader can't list the others, remove one, or let themselves back in" {
  play(() => {
    (ann, book, bo) = ann_and_bo()
    (cy, bo_id) = (new_reader(ann, book, "cy"), reader_id(ann, book, "bo"))
    expect cy.send(Server.readers.list(book)) fails e and e.kind is :not_found
    expect cy.send(Server.readers.set_removed(book, bo_id, true)) fails e and e.kind is :not_found
    ann.send(Server.readers.set_removed(book, bo_id, true))
    expect bo.send(Server.readers.set_removed(book, bo_id, false)) fails e and e.kind is :not_found
  })
}

test "the table shows where each reader is, and who saw the twist coming" with test_tabs {
  play(() => {
    (ann, book) = tested_book()
    tab = ann.open_tab("/books/{book}/readers")
    expect tab.texts(css("tbody a")) == ["bo", "cy", "di", "ed", "flo", "gus"]
    expect tab.texts(css(".standing .badge"))
      == ["Finished", "Finished", "Reading", "Gave up", "Reading", "Not started"]
    expect tab.texts(css(".place")) == ["5 of 5", "5 of 5", "5 of 5", "3 of 5", "1 of 5", "0 of 5"]
    expect tab.texts(css(".foresight"))
      == ["After chapter 2", "After chapter 3", "Not marked yet", "–", "After chapter 1", "–"]
    expect tab.texts(css("tbody tr:has(.danger) .score")) == ["3", "2"]
    tab.click("flo")
    expect tab.texts(css(".said strong")) == ["flo"]
  })
}

test "a reader has no right guess only once all that could count are marked" with test_tabs {
  play(() => {
    (ann, book, bo) = ann_and_bo()
    set_twist(ann, book, 3)
    read_on(bo, book, [3, 3, 3])
    ann.send(Server.feedback.set_mark(guess_of(ann, book, "bo", 1), book, :wrong))
    tab = ann.open_tab("/books/{book}/readers")
    expect tab.texts(css(".foresight")) == ["Not marked yet"]

    // His third guess stays unmarked, but it came too late.
    ann.send(Server.feedback.set_mark(guess_of(ann, book, "bo", 2), book, :wrong))
    expect becomes_true(5s, () => tab.texts(css(".foresight")) == ["No right guess"])
  })
}

test "a reader who is removed in the middle of a chapter is told so" with test_tabs {
  play(() => {
    (ann, book, bo) = ann_and_bo()
    read_on(bo, book, [4])
    (desk, tab) = (ann.open_tab("/books/{book}/readers"), bo.open_tab("/read/{book}/1"))
    desk.click("Remove bo")
    desk.click("Remove")
    expect becomes_true(5s, () => tab.is_visible("The author has removed you from this book."))
    desk.click("Let bo back in")
    expect desk.texts(css(".standing .badge")) == ["Reading"]
  })
}

test "on a laptop, the whole table fits in its card" with test_tabs {
  play(() => {
    (ann, book, _) = ann_and_bo()
    tab = ann.open_tab("/books/{book}/readers")
    tab.resize(1200, 800)
    (table, card) = (tab.bounding_box(css("table")), tab.bounding_box(css(".card:has(table)")))
    padding = table.x - card.x
    expect table.width <= card.width - 2.0 * padding
  })
}
