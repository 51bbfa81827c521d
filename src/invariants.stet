// How the saved rows agree with one another. Every change is proved to keep this so, and a new
// release tests it on the rows that it starts with. The queries' claims rest on it.
import server/private_rows { Private }
import server/store
import ./rows { Book, Reading }
import ./state { State }

pub spec fn hold(db: State) -> Bool {
  books_agree(db)
    and readings_agree(db)
    and reactions_agree(db)
    and quits_agree(db)
    and marks_agree(db)
    and note_marks_agree(db)
    and trails_agree(db)
    and owners_agree(db)
}

spec fn books_agree(db: State) -> Bool {
  every id: Text {
    if db.books.row(id) is some(book) {
      has_its_chapters(db, id, book) and has_its_series(db, book)
    }
  }
}

spec fn readings_agree(db: State) -> Bool {
  every key: (Text, Text) {
    if db.readings.row(key) is some(reading) {
      is_within_book(db, key, reading)
        and has_unlocked(db, key, reading)
        and is_on_trail(db, key, reading)
    }
  }
}

spec fn reactions_agree(db: State) -> Bool {
  every key: (Text, Text, Int) {
    if db.reactions.row(key) is not none { is_in_turn(db, key) }
  }
}

spec fn quits_agree(db: State) -> Bool {
  every key: (Text, Text) {
    if db.quits.row(key) is not none { has_started(db, key) }
  }
}

// So a guess can't be marked before it's made.
spec fn marks_agree(db: State) -> Bool {
  every key: (Text, Text, Int) {
    if db.marks.row(key) is not none { db.reactions.has(key) }
  }
}

spec fn note_marks_agree(db: State) -> Bool {
  every key: (Text, Text) {
    if db.note_marks.row(key) is not none { has_reacted_and_quit(db, key) }
  }
}

spec fn trails_agree(db: State) -> Bool {
  every key: (Text, Text) {
    if db.trails.row(key) is not none { db.series.has(key.0) }
  }
}

// A private row's owner is the book that it's kept under, so that book's key opens it.
spec fn owners_agree(db: State) -> Bool {
  (every id: Text {
    if db.twists.row(id) is some(row) { row.owner == id }
  })
    and (every id: Text {
      if db.invitations.row(id) is some(row) { row.owner == id }
    })
    and (every key: (Text, Text) {
      if db.chapters.row(key) is some(row) { row.owner == key.0 }
    })
    and (every key: (Text, Text) {
      if db.quits.row(key) is some(row) { row.owner == key.0 }
    })
    and (every key: (Text, Text) {
      if db.note_marks.row(key) is some(row) { row.owner == key.0 }
    })
    and (every key: (Text, Text, Int) {
      if db.reactions.row(key) is some(row) { row.owner == key.0 }
    })
    and (every key: (Text, Text, Int) {
      if db.marks.row(key) is some(row) { row.owner == key.0 }
    })
}

// This reads every row.
pub fn are_met(db: State) -> Bool {
  claim result == hold(db)

  db.books.all()
      .to_list()
      .all(((id, book)) => has_its_chapters(db, id, book) and has_its_series(db, book))
    and db.readings.all()
      .to_list()
      .all(
        ((key, reading)) => is_within_book(db, key, reading)
          and has_unlocked(db, key, reading)
          and is_on_trail(db, key, reading)
      )
    and db.reactions.all().keys().all(key => is_in_turn(db, key))
    and db.quits.all().keys().all(key => has_started(db, key))
    and db.marks.all().keys().all(key => db.reactions.has(key))
    and db.note_marks.all().keys().all(key => has_reacted_and_quit(db, key))
    and db.trails.all().keys().all(key => db.series.has(key.0))
    and have_right_owners(db.twists, id => copy id)
    and have_right_owners(db.invitations, id => copy id)
    and have_right_owners(db.chapters, key => copy key.0)
    and have_right_owners(db.quits, key => copy key.0)
    and have_right_owners(db.note_marks, key => copy key.0)
    and have_right_owners(db.reactions, key => copy key.0)
    and have_right_owners(db.marks, key => copy key.0)
}

// This reads the rows one by one, since a list of them would be a copy of every chapter.
fn have_right_owners<K: store.SavedKey, V: Copy + Owned, By: store.Indexes<K, Private<V>>>(
  table: store.Table<K, Private<V>, store.InMemory, By>,
  book_id: fn(K) -> Text,
) -> Bool {
  table.all().keys().all(key => table.read(key, row => row.owner == book_id(key)) == true)
}

// Every id in a book's order has its chapter, and comes just once.
fn has_its_chapters(db: State, book_id: Str, book: Book) -> Bool {
  are_distinct(book.chapter_ids) and book.chapter_ids.all(id => db.chapters.has((book_id, id)))
}

// A round's series has the same author, and has already given out its number.
fn has_its_series(db: State, book: Book) -> Bool {
  series_id = book.series_id else return book.round == 1
  db.series.get(series_id) is some(series)
    and series.author_id == book.author_id
    and 1 <= book.round <= series.last_round
}

fn are_distinct(ids: [Text]) -> Bool {
  claim result == ids.all_distinct(id => id)

  for index, id in ids {
    if ids[..index].has(id) { return false }
  }

  true
}

// A reader isn't their book's author, and has opened no more chapters than it has.
fn is_within_book(db: State, key: (Text, Text), reading: Reading) -> Bool {
  (book_id, reader_id) = key
  db.books.get(book_id) is some(book)
    and book.author_id != reader_id
    and reading.opened <= book.chapter_ids.size
}

// A reader has reacted to the chapter before the last one that they opened.
fn has_unlocked(db: State, key: (Text, Text), reading: Reading) -> Bool {
  reading.opened <= 1 or db.reactions.has((key.0, key.1, reading.opened - 1))
}

// Once a book has had two rounds, each that a reader has begun is on their trail.
fn is_on_trail(db: State, key: (Text, Text), reading: Reading) -> Bool {
  (book_id, reader_id) = key
  series_id = db.books.get(book_id)?.series_id else return true
  reading.opened == 0
    or (db.trails.get((series_id, reader_id)) is some(trail) and trail.book_ids.has(book_id))
}

// A reaction is to a chapter that its reader has opened, and they've reacted to the one before.
fn is_in_turn(db: State, key: (Text, Text, Int)) -> Bool {
  (book_id, reader_id, number) = key
  db.readings.get((book_id, reader_id)) is some(reading)
    and 1 <= number <= reading.opened
    and (number == 1 or db.reactions.has((book_id, reader_id, number - 1)))
}

fn has_started(db: State, key: (Text, Text)) -> Bool {
  db.readings.get(key) is some(reading) and reading.opened >= 1
}

fn has_reacted_and_quit(db: State, key: (Text, Text)) -> Bool {
  db.reactions.has((key.0, key.1, 1)) and db.quits.has(key)
}
