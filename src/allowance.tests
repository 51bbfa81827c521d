import calls { CallError, Edit, Seen }
import error
import tasks
import test_tabs
import server/backend
import server/private_rows { Private }
import server/saved_state
import server/scenarios { TestClient, kill, start }
import ./account { joined, signed_in }
import ./books { Details }
import ./chapters { Writing }
import ./earlier_release { OldBook, play_after_upgrade }
import ./helpers {
  add_book, code_of, heading_of, mark_right, new_reader, read_on, revise, start_round,
}
import ./invitations
import ./main { play }
import ./rounds
import ./rows { Book, Chapter, Prose }
import ./quitting

with scenarios

const too_many_books = "You can have at most 50 books of your own. Deleting a book makes room."
const too_much_text = "Your books can have at most 20,000,000 characters of text among them. Deleting a book makes room."

fn writing(length: Int, letter: Str = "a") -> Writing {
  Writing { title: "", text: Prose.of(letter.repeat(length)) else panic("no chapter is that long") }
}

fn chapter_of(length: Int) -> Chapter {
  Chapter { title: "", text: writing(length).text, word_count: 1, written_at: Moment.epoch() }
}

// Adds chapters of 200,000 characters, as many at a time as a call can hold.
fn add_full_chapters(author: TestClient, book: Str, count: Int) {
  for done in 0..count by 33 {
    author.send(Server.chapters.add(book, List.filled(min(33, count - done), writing(200_000))))
  }
}

// Returns Ann, who has 200,000 characters to spare, and the second of her two books. It has one
// chapter.
fn nearly_full_account() -> (TestClient, Text) {
  ann = joined("ann")
  add_full_chapters(ann, add_book(ann, "Winter"), 98)
  book = add_book(ann)
  add_full_chapters(ann, book, 1)
  (ann, book)
}

fn chapter_count(author: TestClient, book: Str) -> Int {
  author.send(Server.books.one(book)).chapter_count
}

test "chapters that would go over the allowance are refused together" {
  set_time_limit(2m)
  play(() => {
    (ann, book) = nearly_full_account()
    letter = each("a", "é")
    adding = Server.chapters.add(book, [writing(150_000, letter), writing(50_001, letter)])
    expect ann.send(adding) fails e and e.message == too_much_text
    expect chapter_count(ann, book) == 1

    ann.send(Server.chapters.add(book, [writing(150_000, letter), writing(50_000, letter)]))
    expect chapter_count(ann, book) == 3
  })
}

test "a full account is only kept from adding text, and shortening makes room" {
  set_time_limit(2m)
  play(() => {
    (ann, book) = nearly_full_account()
    ann.send(Server.chapters.add(book, [writing(150_000), writing(50_000)]))
    expect revise(ann, book, 3, writing(50_001)) fails e and e.message == too_much_text
    revise(ann, book, 3, writing(50_000, "b"))
    revise(ann, book, 3, Writing { ..writing(50_000, "b"), title: "A longer title" })

    bo = new_reader(ann, book, "bo")
    read_on(bo, book, [3])
    bo.send(Server.quitting.give_up(book, 1, :too_slow))
    mark_right(ann, book, "bo", 1)
    cy = joined("cy")
    cys_book = add_book(cy)
    cy.send(Server.chapters.add(cys_book, [writing(1)]))

    kill()
    start([])
    expect ann.send(Server.chapters.add(book, [writing(1)])) fails e and e.message == too_much_text
    revise(ann, book, 3, writing(49_990))
    expect ann.send(Server.chapters.add(book, [writing(11)])) fails e and e.message == too_much_text
    ann.send(Server.chapters.add(book, [writing(10)]))
  })
}

test "an account may have 50 books of its own, whatever it reads" {
  play(() => {
    (ann, di) = (joined("ann"), joined("di"))
    for _ in 0..3 {
      anns_book = add_book(ann)
      di.send(Server.invitations.join(anns_book, code_of(ann, anns_book)))
    }

    own = List.filled_by(50, _ => add_book(di))
    expect add_book(di) fails e and e.message == too_many_books
    di.send(Server.chapters.add(own[0], [writing(1)]))

    di.send(Server.books.delete(Seen.of(di.send(Server.books.one(own[1])))))
    _ = add_book(di)
    expect di.send(Server.books.mine()).size == 50
  })
}

test "a round is refused whole if its copy would go over the allowance" {
  set_time_limit(2m)
  play(() => {
    kim = joined("kim")
    book = add_book(kim)
    add_full_chapters(kim, book, 50)
    is_too_long = each(false, true)
    if is_too_long { kim.send(Server.chapters.add(book, [writing(1)])) }
    latest = if is_too_long { copy book } else { start_round(kim, book) }
    before = (kim.send(Server.books.mine()), kim.send(Server.rounds.list(book)))
    expect start_round(kim, latest) fails e and e.message == too_much_text
    expect (kim.send(Server.books.mine()), kim.send(Server.rounds.list(book))) == before
  })
}

test "each round is one of an account's 50 books" {
  play(() => {
    lu = joined("lu")
    own = List.filled_by(49, _ => add_book(lu))
    _ = if each(true, false) { add_book(lu) } else { start_round(lu, own[1]) }
    expect start_round(lu, own[0]) fails e and e.message == too_many_books
    expect add_book(lu) fails e and e.message == too_many_books
  })
}

test "of three books or three chapters that are sent at once, only the one that fits is saved" {
  set_time_limit(2m)
  play(() => {
    (ann, book) = nearly_full_account()
    ann.send(Server.chapters.add(book, [writing(199_999)]))
    others = List.filled_by(47, _ => add_book(ann))
    replies = tasks.map_index(6, i => {
      if i < 3 {
        ann.post_call(Server.chapters.add(others[i], [writing(1)]))
      } else {
        ann.post_call(Server.books.add(Details { title: "More", blurb: "" }))
      }
    })

    expect replies[..3].count(reply => reply.contains(too_much_text)) == 2
    expect replies[3..].count(reply => reply.contains(too_many_books)) == 2
    own = ann.send(Server.books.mine())
    expect own.size == 50 and own.sum(it => it.chapter_count) == 101
  })
}

// ## Through the page

test "a book that's refused stays in its dialog" with test_tabs {
  play(() => {
    ann = joined("ann")
    for _ in 0..50 { _ = add_book(ann) }
    tab = ann.open_tab("/")
    tab.click("New book")
    tab.type("Title", "Winter")
    tab.click("Create book")
    expect tab.is_visible(too_many_books) and tab.value("Title") == "Winter"
  })
}

test "a chapter, a paste or a revision that's refused stays on the screen" with test_tabs {
  set_time_limit(2m)
  play(() => {
    (ann, book) = nearly_full_account()
    ann.send(Server.chapters.add(book, [writing(199_999), writing(1)]))
    for (screen, field, button) in [
      ("new", "Text", "Add chapter"),
      ("paste", "Manuscript", "Add 1 chapter"),
      ("edit/{heading_of(ann, book, 3).id}", "Text", "Save"),
    ] {
      tab = ann.open_tab("/books/{book}/chapters/{screen}")
      tab.type(field, "Rain.")
      tab.click(button)
      expect tab.is_visible(too_much_text) and tab.value(field) == "Rain."
    }
  })
}

// ## Data from before the allowance

// Ann is staff here, but the allowance is the same for every role.
test "an account that was already over keeps everything, and may do what doesn't add text" {
  set_time_limit(2m)
  play_after_upgrade(OldBook { chapter_count: 101, text: writing(200_000).text }, () => {
    ann = signed_in("ann")
    listed = ann.send(Server.chapters.list("long"))
    expect listed.size == 101
    for it in listed {
      expect ann.send(Server.chapters.one("long", it.heading.id)).writing == writing(200_000)
    }

    revise(ann, "long", 1, writing(199_999))
    expect revise(ann, "long", 1, writing(200_000)) fails e and e.message == too_much_text
    _ = add_book(ann)
  })
}

// ## Any steps at all
// These call the mutations with no server, so that thousands of steps can start from a full
// account.

type Length = Int where 1 <= it <= 5
type Lengths = List<Length> where it.size <= 3
type Pick = Int where 0 <= it <= 2
type Room = Int where -3 <= it <= 8  // It's below 0 for an account that's already over.

type Step =
  | add_book
  | delete_book(Pick)
  | add_chapters(Pick, Lengths)
  | revise(Pick, Pick, Length)
  | delete_chapter(Pick, Pick)

type Steps = List<Step> where it.size <= 16

// Saves a book without asking the allowance, as a release from before it would have.
fn put_book(edit db: State, author_id: Str, book_id: Str, lengths: [Int]) {
  chapter_ids = List.filled_by(lengths.size, index => "{index}")
  db.books.put(book_id, Book { author_id, title: "Tides", blurb: "", chapter_ids })
  for index, length in lengths {
    db.chapters.put((book_id, "{index}"), Private(book_id, chapter_of(length)))
  }
}

// As on the server, a call that's refused saves nothing.
fn is_accepted(edit db: State, call: fn(edit State) fails CallError | error.Error) -> Bool {
  var draft = copy db
  call(edit draft) catch CallError(refusal) {
    expect refusal.message == too_many_books or refusal.message == too_much_text
    return false
  }

  db = draft
  true
}

// The model is the length of each chapter in the books that the steps may pick, and the room left.
data ModelBook { id: Text, lengths: List<Int> = [] }
data Model { books: List<ModelBook>, books_left: Int, characters_left: Int }

fn Model.take_characters(edit self, count: Int) -> Bool {
  if count > 0 and count > @characters_left { return false }
  @characters_left -= count
  true
}

fn Model.take_step(edit self, edit db: State, edit tx: saved_state.Tx, step: Step) {
  ann = backend.fake_user("ann")
  match step {
    :add_book => {
      var id = ""
      details = Details { title: "More", blurb: "" }
      may = @books_left > 0
      expect may == is_accepted(edit db, it => { id = books.add(ann, edit it, edit tx, details) })
      if not may { return }
      @books_left -= 1
      @books.push(ModelBook { id })
    }
    :delete_book(pick) => if pick < @books.size {
      book = @books.remove(pick)
      books.delete(ann, edit db, Seen.of(books.one(ann, db, book.id)))
      @books_left += 1
      @characters_left += book.lengths.sum()
    }
    :add_chapters(pick, lengths) => if pick < @books.size {
      (id, writings) = (copy @books[pick].id, lengths.map(length => writing(length, "é")))
      may = @take_characters(lengths.sum())
      expect may == is_accepted(edit db, it => chapters.add(ann, edit it, edit tx, id, writings))
      if may { @books[pick].lengths += lengths.map(length => Int(length)) }
    }
    :revise(pick, index, length) => if @books.get(pick)?.lengths.get(index) is some(was) {
      id = copy @books[pick].id
      chapter_id = copy chapters.list(ann, db, id)[index].heading.id
      change = Edit.of(chapters.one(ann, db, id, chapter_id).writing, writing(length, "😀"))
      may = @take_characters(length - was)
      expect may == is_accepted(edit db, it => {
        _ = chapters.update(ann, edit it, edit tx, id, chapter_id, change)
      })

      if may { @books[pick].lengths[index] = length }
    }
    :delete_chapter(pick, index) => if @books.get(pick)?.lengths.get(index) is not none {
      id = copy @books[pick].id
      chapters.delete(ann, edit db, id, Seen.of(chapters.list(ann, db, id)[index].heading))
      @characters_left += @books[pick].lengths.remove(index)
    }
  }
}

test "a step is refused exactly when it raises a figure to over the allowance" (
  books_left: Room,
  characters_left: Room,
  steps: Steps,
) {
  set_time_limit(2m)
  var db = state.empty_state()
  put_book(edit db, "bo", "bo's", [5])
  put_book(edit db, "ann", "first", [4, 3])
  put_book(edit db, "ann", "second", [2, 1])
  put_book(edit db, "ann", "long", List.filled(99, 200_000) + [200_000 - 10 - characters_left])
  for i in 3..50 - books_left { put_book(edit db, "ann", "{i}", []) }

  shelf: List<ModelBook> = [
    ModelBook { id: "first", lengths: [4, 3] },
    ModelBook { id: "second", lengths: [2, 1] },
  ]
  var model = Model { books: shelf, books_left, characters_left }
  var tx = saved_state.fake_tx("ann", Moment.epoch())
  for step in steps { model.take_step(edit db, edit tx, step) }
}
