import test_tabs { css, open_tab }
import server/scenarios { TestClient, anonymous }
import ./account { join_by_form, joined, signed_in }
import ./main { play }

with scenarios

pub fn add_book(author: TestClient, title: Title = "Tides") -> Text {
  author.send(Server.books.add(Details { title, blurb: "" }))
}

test "a newcomer starts a book, renames it, and finds it on her shelf" with test_tabs {
  play(() => {
    tab = open_tab("/")
    join_by_form(tab, "ann")
    tab.click("New book")
    tab.type("Title", " ")
    tab.click("Create book")
    expect tab.is_visible("Enter a title of up to 120 characters.")
    tab.type("Title", "Tides")
    tab.click("Create book")
    expect tab.texts(css("h1")) == ["Tides"]

    tab.click("Settings")
    tab.type("Title", "Low Tide")
    tab.click("Save")
    tab.click("Shelf")
    expect tab.texts(css(".book-card h3")) == ["Low Tide"]
  })
}

test "nobody else can see or rename a book, not even an admin" {
  play(() => {
    book = add_book(joined("ann"))
    renaming = Edit.of(Details { title: "Tides", blurb: "" }, Details { title: "Mine", blurb: "" })
    for other in [joined("mal"), signed_in("admin")] {
      expect other.send(Server.books.mine()).is_empty()
      expect other.send(Server.books.one(book)) fails e and e.kind is :not_found
      expect other.send(Server.books.update(book, renaming)) fails e and e.kind is :not_found
    }

    expect anonymous().send(Server.books.one(book)) fails e and e.kind is :signed_out
  })
}
