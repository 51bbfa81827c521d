import test_tabs { css, open_tab }
import server/scenarios { anonymous }
import ./account { join_by_form, joined }
import ./helpers { add_book, book_with_chapters, code_of, new_reader, set_removed }
import ./main { play }
import ./samples { ann_and_bo }

with scenarios

test "the link shows a book's jacket to anyone, and lets in all but its author" {
  play(() => {
    ann = joined("ann")
    book = add_book(ann)
    code = code_of(ann, book)
    (preview, join) = (Server.invitations.preview(book, code), Server.invitations.join(book, code))
    seen = anonymous().send(preview)
    expect (seen.jacket.title, seen.jacket.author, seen.relation) == ("Tides", "ann", :visitor)
    expect anonymous().send(join) fails e and e.kind is :signed_out
    expect ann.send(preview).relation is :author
    expect ann.send(join) fails e and e.message == "You can't be a test reader of your own book."

    bo = joined("bo")
    expect bo.send(preview).relation is :newcomer
    bo.send(join)
    expect bo.send(preview).relation is :reader
  })
}

test "a link that's been replaced or turned off lets nobody in, and nor does another book's" {
  play(() => {
    (ann, mal) = (joined("ann"), joined("mal"))
    book = add_book(ann)
    first = code_of(ann, book)
    ann.send(Server.invitations.renew(book))
    second = code_of(ann, book)
    for code in [first, code_of(mal, add_book(mal)), ""] {
      expect mal.send(Server.invitations.preview(book, code)) fails e and e.kind is :not_found
      expect mal.send(Server.invitations.join(book, code)) fails e and e.kind is :not_found
    }

    ann.send(Server.invitations.turn_off(book))
    expect mal.send(Server.invitations.join(book, second)) fails e
      and e.message.contains("Ask the author for a new one")
  })
}

test "a reader can't see, replace or turn off the link" {
  play(() => {
    ann = joined("ann")
    book = add_book(ann)
    bo = new_reader(ann, book, "bo")
    expect bo.send(Server.invitations.current_code(book)) fails e and e.kind is :not_found
    expect bo.send(Server.invitations.renew(book)) fails e and e.kind is :not_found
    expect bo.send(Server.invitations.turn_off(book)) fails e and e.kind is :not_found
  })
}

test "a visitor follows a copied link, makes an account, and starts the book" with test_tabs {
  play(() => {
    ann = joined("ann")
    book = book_with_chapters(ann, 3)
    desk = ann.open_tab("/books/{book}/readers")
    desk.click("Make an invitation link")
    desk.click("Copy link")
    path = "/join/{book}/{code_of(ann, book)}"
    expect desk.copied() is some(link) and link.starts_with("http") and link.ends_with(path)

    tab = open_tab(path, browser: "phone")
    expect tab.is_visible("by ann · 3 chapters so far")
    join_by_form(tab, "bo")
    tab.click("Join as a reader")
    tab.click("Open chapter 1")
    tab.click("Shelf")
    expect tab.texts(css(".facts > *")) == ["Reading", "1 of 3 opened"]
    desk.visit("/")
    expect desk.texts(css(".facts")) == ["3 chapters · 1 reader"]
  })
}

test "a new link is only made once she confirms, and those who joined read on" with test_tabs {
  play(() => {
    (ann, book, bo) = ann_and_bo()
    code = code_of(ann, book)
    desk = ann.open_tab("/books/{book}/readers")
    link = desk.value("Invitation link")
    desk.click("New link")
    desk.click("Cancel")
    expect desk.value("Invitation link") == link and code_of(ann, book) == code

    desk.click("New link")
    desk.click("Replace it")
    expect desk.value("Invitation link").ends_with("/join/{book}/{code_of(ann, book)}")
    expect open_tab("/join/{book}/{code}", browser: "phone")
      .is_visible("That invitation no longer works. Ask the author for a new one.")
    tab = bo.open_tab("/read/{book}", browser: "tablet")
    tab.click("Open chapter 1")
    expect tab.is_visible("Text of 1.")
  })
}

test "a link that was turned off while its page was open says so" with test_tabs {
  play(() => {
    ann = joined("ann")
    book = add_book(ann)
    tab = joined("bo").open_tab("/join/{book}/{code_of(ann, book)}")
    desk = ann.open_tab("/books/{book}/readers")
    desk.click("Turn off")
    desk.click("Turn it off")
    tab.click("Join as a reader")
    expect tab.screen().contains("That invitation no longer works.")
  })
}

test "the link tells a removed reader so, until they're let back in" with test_tabs {
  play(() => {
    (ann, book, bo) = ann_and_bo()
    set_removed(ann, book, "bo", true)
    tab = bo.open_tab("/join/{book}/{code_of(ann, book)}")
    expect tab.texts(css(".card h2")) == ["The author has removed you from this book."]
    expect tab.count(css("main :is(button, .button)")) == 0

    set_removed(ann, book, "bo", false)
    tab.reload()
    expect tab.texts(css(".card h2")) == ["You've already joined"]
    expect tab.texts(css("main :is(button, .button)")) == ["Go to the book"]
  })
}
