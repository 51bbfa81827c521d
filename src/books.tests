import test_tabs { css, open_tab }
import server/scenarios { anonymous }
import ./account { join_by_form, joined, signed_in }
import ./helpers { add_book, code_of, new_reader }
import ./invitations
import ./main { play }
import ./reading
import ./samples { ann_and_bo, tested_book }

with scenarios

test "a newcomer starts a book, renames it, and finds it on her shelf" with test_tabs {
  play(() => {
    tab = open_tab("/")
    join_by_form(tab, "ann")
    tab.click("New book")
    tab.type("Title", " ")
    tab.click("Create book")
    expect tab.is_visible("Enter a title of up to 120 characters.")
    tab.type("Title", "Tides")
    tab.click("Create book")
    expect tab.texts(css("h1")) == ["Tides"]

    tab.click("Settings")
    tab.type("Title", "Low Tide")
    tab.click("Save")
    tab.click("Shelf")
    expect tab.texts(css(".book-card h3")) == ["Low Tide"]
  })
}

test "nobody else can see or rename a book, not even an admin" {
  play(() => {
    book = add_book(joined("ann"))
    renaming = Edit.of(Details { title: "Tides", blurb: "" }, Details { title: "Mine", blurb: "" })
    for other in [joined("mal"), signed_in("admin")] {
      expect other.send(Server.books.mine()).is_empty()
      expect other.send(Server.books.one(book)) fails e and e.kind is :not_found
      expect other.send(Server.books.update(book, renaming)) fails e and e.kind is :not_found
    }

    expect anonymous().send(Server.books.one(book)) fails e and e.kind is :signed_out
  })
}

test "an author deletes a book that has been read, and keeps her other one" with test_tabs {
  play(() => {
    (ann, book) = tested_book()
    _ = add_book(ann, "Winter")
    code = code_of(ann, book)
    tab = ann.open_tab("/books/{book}/settings")
    tab.click("Delete book")
    tab.click("Delete for good")
    expect tab.texts(css(".book-card h3")) == ["Winter"]

    bo = signed_in("bo")
    expect bo.send(Server.reading.shelf()).is_empty()
    expect bo.send(Server.reading.journal(book)) fails e and e.message.contains("deleted")
    expect bo.send(Server.invitations.join(book, code)) fails e and e.kind is :not_found
  })
}

test "a reader can't delete a book, and nor can an author who hasn't seen its newest reader" {
  play(() => {
    (ann, book, bo) = ann_and_bo()
    deleting = Server.books.delete(Seen.of(ann.send(Server.books.one(book))))
    expect bo.send(deleting) fails e and e.kind is :not_found
    _ = new_reader(ann, book, "cy")
    expect ann.send(deleting) fails e and e.code == "changed_elsewhere"
  })
}
