// How the saved rows agree with one another. Every change is proved to keep this so, and a new
// release tests it on the rows that it starts with. The queries' claims rest on it.
import ./rows { Book, Reading }
import ./state { State }

pub spec fn hold(db: State) -> Bool {
  (every id: Text {
    if db.books.row(id) is some(book) { has_its_chapters(db, id, book) }
  })
    and (every key: (Text, Text) {
      if db.readings.row(key) is some(reading) { is_within_book(db, key, reading) }
    })
}

// This reads every row.
pub fn are_met(db: State) -> Bool {
  claim result == hold(db)

  db.books.all().to_list().all(((id, book)) => has_its_chapters(db, id, book))
    and db.readings.all().to_list().all(((key, reading)) => is_within_book(db, key, reading))
}

// Every id in a book's order has its chapter, and comes just once.
fn has_its_chapters(db: State, book_id: Str, book: Book) -> Bool {
  are_distinct(book.chapter_ids) and book.chapter_ids.all(id => db.chapters.has((book_id, id)))
}

fn are_distinct(ids: [Text]) -> Bool {
  claim result == ids.all_distinct(id => id)

  for index, id in ids {
    if ids[..index].has(id) { return false }
  }

  true
}

// A reader isn't their book's author, and has opened no more chapters than it has.
fn is_within_book(db: State, key: (Text, Text), reading: Reading) -> Bool {
  (book_id, reader_id) = key
  db.books.get(book_id) is some(book)
    and book.author_id != reader_id
    and reading.opened <= book.chapter_ids.size
}
