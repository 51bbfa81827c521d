import calls { Seen }
import test_tabs { css }
import server/scenarios
import ./account { joined }
import ./chapters
import ./helpers { book_with_chapters, heading_of, set_twist }
import ./main { play }

with scenarios

test "the twist follows its chapter when that's moved" with test_tabs {
  play(() => {
    ann = joined("ann")
    book = book_with_chapters(ann, 3)
    tab = ann.open_tab("/books/{book}/chapters")
    tab.type("Revealed in", "Chapter 2: Part 2")
    tab.type("What's the twist?", "He's the landlord.")
    tab.click("Save twist")
    expect tab.texts(css(".chapter:has(.twist) a")) == ["Chapter 2: Part 2"]

    ann.send(Server.chapters.move(book, heading_of(ann, book, 2).id, none))
    tab.reload()
    expect tab.texts(css(".chapter:has(.twist) a")) == ["Chapter 3: Part 2"]
  })
}

test "deleting the twist's chapter keeps the note, and that chapter can't be chosen again" {
  play(() => {
    ann = joined("ann")
    book = book_with_chapters(ann, 3)
    set_twist(ann, book, 2)
    stale = ann.send(Server.twists.note(book))
    ann.send(Server.chapters.delete(book, Seen.of(heading_of(ann, book, 2))))
    now = ann.send(Server.twists.note(book))
    expect now == TwistNote { chapter_id: none, summary: "He's the landlord." }
    expect ann.send(Server.twists.update(book, Edit.of(now, stale))) fails e
      and e.message == "That chapter has been deleted."
  })
}
