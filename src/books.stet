// An author's books.
import calls { Edit, Seen }
import server/backend { Tx, User }
import ./access { Author }
import ./allowance
import ./facts
import ./invariants
import ./rows { Book, Note, Title }
import ./state { State }

// What readers are told of a book before they begin.
pub data Details { title: Title, blurb: Note }

pub data OwnBook {
  key id: Text,
  details: Details,
  chapter_count: Int,
  is_complete: Bool,
  reader_count: Int,  // the fresh ones
  returning_count: Int,
  round: Int,
  has_other_rounds: Bool,
}

fn Details.new(book: Book) -> Details { Details { title: book.title, blurb: book.blurb } }

fn OwnBook.new(db: State, author: Author) -> OwnBook {
  returning_count = author.returning_count(db)
  OwnBook {
    id: author.book_id,
    details: Details(author.book),
    chapter_count: author.book.chapter_ids.size,
    is_complete: author.book.is_complete,
    reader_count: db.readings.count_under(author.book_id) - returning_count,
    returning_count,
    round: author.book.round,
    has_other_rounds: author.book.series_id is some(id) and db.rounds_in(id) > 1,
  }
}

export query mine(user: User, db: State) -> List<OwnBook> {
  claim if succeeds {
    every book in result { facts.is_author(db, book.id, user.id) }
  }

  access.books_written(db, user).map(id => OwnBook(db, access.author(db, user, id)))
}

export query one(user: User, db: State, book_id: Text) -> OwnBook {
  claim succeeds == facts.is_author(db, book_id, user.id)

  OwnBook(db, access.author(db, user, book_id))
}

// Returns the new book's id.
export mutation add(user: User, edit db: State, edit tx: Tx, details: Details) -> Text {
  allowance.check_room_for_book(db, user.id)
  id = tx.new_id()
  db.books.insert(id, Book { author_id: user.id, title: details.title, blurb: details.blurb })
  id
}

export mutation update(
  user: User,
  edit db: State,
  book_id: Text,
  change: Edit<Details>,
) -> Details {
  claim facts.spares_other_rounds(old db, db, book_id)

  book = access.author(db, user, book_id).book
  details = change.over(Details(book))
  db.books.put(book_id, Book { ..book, title: details.title, blurb: details.blurb })
  details
}

// Says whether the book's last chapter is its ending, so that those who react to it have finished.
export mutation set_complete(user: User, edit db: State, book_id: Text, is_complete: Bool) {
  claim facts.spares_other_rounds(old db, db, book_id)

  book = access.author(db, user, book_id).book
  db.books.put(book_id, Book { ..book, is_complete })
}

export mutation delete(user: User, edit db: State, seen: Seen<OwnBook>) {
  claim facts.spares_other_rounds(old db, db, seen.value.id)

  author = access.author(db, user, seen.value.id)
  seen.check_unchanged(OwnBook(db, author))
  id = author.book_id
  db.books.remove(id)
  db.twists.remove(id)
  db.invitations.remove(id)
  _ = db.chapters.remove_range(:under(id))
  _ = db.readings.remove_range(:under(id))
  db.remove_quits(id)
  _ = db.removals.remove_range(:under(id))
  _ = db.note_marks.remove_range(:under(id))
  _ = db.reactions.remove_range(:under(id))
  _ = db.marks.remove_range(:under(id))
  prove facts.spares_other_rounds(old db, db, id)
  prove if invariants.hold(old db) { invariants.hold(db) }
  if author.book.series_id is some(series_id) { forget_if_empty(edit db, series_id) }
}

// What a book's rounds share goes with the last of them.
fn forget_if_empty(edit db: State, series_id: Str) {
  claim if invariants.hold(old db) { invariants.hold(db) }
  claim every book_id: Text {
    every reader_id: Text {
      facts.rounds_begun(db, book_id, reader_id) == old facts.rounds_begun(db, book_id, reader_id)
    }
  }

  if db.rounds_in(series_id) > 0 { return }
  db.series.remove(series_id)
  _ = db.trails.remove_range(:under(series_id))
}
