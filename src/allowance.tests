import calls { Edit, Seen }
import server/scenarios { TestClient, kill, start }
import ./account { joined }
import ./books { add_book }
import ./chapters { Writing, heading_of }
import ./feedback { mark_right }
import ./invitations { code_of, new_reader }
import ./main { play }
import ./reading { read_on }
import ./rows { Prose }

with scenarios

const too_many_books = "You can have at most 50 books of your own. Deleting a book makes room."
const too_much_text = "Your books can have at most 20,000,000 characters of text among them. Deleting a book makes room."

fn writing(length: Int, letter: Str = "a") -> Writing {
  Writing { title: "", text: Prose.of(letter.repeat(length)) else panic("no chapter is that long") }
}

// Adds chapters of 200,000 characters, as many at a time as a call can hold.
fn add_full_chapters(author: TestClient, book: Str, count: Int) {
  for done in 0..count by 33 {
    author.send(Server.chapters.add(book, List.filled(min(33, count - done), writing(200_000))))
  }
}

// Returns Ann, who has 200,000 characters to spare, and the second of her two books. It has one
// chapter.
fn nearly_full_account() -> (TestClient, Text) {
  ann = joined("ann")
  add_full_chapters(ann, add_book(ann, "Winter"), 98)
  book = add_book(ann)
  add_full_chapters(ann, book, 1)
  (ann, book)
}

fn revise(author: TestClient, book: Str, number: Int, now: Writing) {
  id = heading_of(author, book, number).id
  was = author.send(Server.chapters.one(book, id)).writing
  _ = author.send(Server.chapters.update(book, id, Edit.of(was, now)))
}

fn chapter_count(author: TestClient, book: Str) -> Int {
  author.send(Server.books.one(book)).chapter_count
}

test "chapters that would go over the allowance are refused together" {
  set_time_limit(2m)
  play(() => {
    (ann, book) = nearly_full_account()
    letter = each("a", "é")
    adding = Server.chapters.add(book, [writing(150_000, letter), writing(50_001, letter)])
    expect ann.send(adding) fails e and e.message == too_much_text
    expect chapter_count(ann, book) == 1

    ann.send(Server.chapters.add(book, [writing(150_000, letter), writing(50_000, letter)]))
    expect chapter_count(ann, book) == 3
  })
}

test "a full account is only kept from adding text, and shortening makes room" {
  set_time_limit(2m)
  play(() => {
    (ann, book) = nearly_full_account()
    ann.send(Server.chapters.add(book, [writing(150_000), writing(50_000)]))
    expect revise(ann, book, 3, writing(50_001)) fails e and e.message == too_much_text
    revise(ann, book, 3, writing(50_000, "b"))
    revise(ann, book, 3, Writing { ..writing(50_000, "b"), title: "A longer title" })

    bo = new_reader(ann, book, "bo")
    read_on(bo, book, [3])
    bo.send(Server.reading.give_up(book, 1, :too_slow))
    mark_right(ann, book, "bo", 1)
    cy = joined("cy")
    cys_book = add_book(cy)
    cy.send(Server.chapters.add(cys_book, [writing(1)]))

    kill()
    start([])
    expect ann.send(Server.chapters.add(book, [writing(1)])) fails e and e.message == too_much_text
    revise(ann, book, 3, writing(49_990))
    expect ann.send(Server.chapters.add(book, [writing(11)])) fails e and e.message == too_much_text
    ann.send(Server.chapters.add(book, [writing(10)]))
  })
}

test "an account may have 50 books of its own, whatever it reads" {
  play(() => {
    (ann, di) = (joined("ann"), joined("di"))
    for _ in 0..3 {
      anns_book = add_book(ann)
      di.send(Server.invitations.join(anns_book, code_of(ann, anns_book)))
    }

    own = List.filled_by(50, _ => add_book(di))
    expect add_book(di) fails e and e.message == too_many_books
    di.send(Server.chapters.add(own[0], [writing(1)]))

    di.send(Server.books.delete(Seen.of(di.send(Server.books.one(own[1])))))
    _ = add_book(di)
    expect di.send(Server.books.mine()).size == 50
  })
}
