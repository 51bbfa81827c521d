// A book's rounds. Each is a Book of its own, which starts as a copy of the one before.
import calls
import server/backend { Tx, User }
import server/private_rows { Private }
import ./access { Author }
import ./allowance
import ./rows { Book, Series, Trail }
import ./state { State }

pub data Round { key book_id: Text, number: Int }

// `remaining` is in order, and `next_number` is the one that a new round would get.
pub data Rounds { remaining: List<Round>, next_number: Int }

// The rounds of this book that haven't been deleted, including this one, in order.
pub fn remaining(db: State, author: Author) -> List<Round> {
  series_id =
    author.book.series_id else return [Round { book_id: author.book_id, number: author.book.round }]
  books = db.books.all_with_key(it => it.series, series_id).to_list()
  books.map(((book_id, book)) => Round { book_id, number: book.round }).sorted_by(it => it.number)
}

fn next_number(db: State, book: Book) -> Int {
  series_id = book.series_id else return book.round + 1
  series = db.series.get(series_id) else panic("a series lasts as long as any of its rounds")
  series.last_round + 1
}

export query list(user: User, db: State, book_id: Text) -> Rounds {
  author = access.author(db, user, book_id)
  Rounds { remaining: remaining(db, author), next_number: next_number(db, author.book) }
}

// Starts the round after this one, and returns its book's id.
export mutation start(user: User, edit db: State, edit tx: Tx, book_id: Text) -> Text {
  author = access.author(db, user, book_id)
  if remaining(db, author).any(it => it.number > author.book.round) {
    fail calls.forbidden("There's a later round already. Start the next one from the latest.")
  }

  allowance.check_room_for_book(db, user.id)
  used_before = allowance.characters_used(db, user.id)
  round = next_number(db, author.book)
  series_id = author.book.series_id else begin_series(edit db, edit tx, author)
  db.series.put(series_id, Series { author_id: user.id, last_round: round })

  // A copy keeps its chapter's id, which is how a comparison knows that it's the same chapter.
  id = tx.new_id()
  db.books.insert(id, Book { ..author.book, round, series_id })
  db.twists.insert(id, Private(id, author.twist(db)))
  for chapter_id in author.book.chapter_ids {
    chapter = author.chapter(db, chapter_id, saved => copy saved)
    db.chapters.insert((id, chapter_id), Private(id, chapter))
  }

  allowance.check_characters(db, user.id, used_before)
  id
}

// Makes a book the first round of a new series, and returns the series' id.
fn begin_series(edit db: State, edit tx: Tx, author: Author) -> Text {
  (series_id, book) = (tx.new_id(), author.book)
  db.series.insert(series_id, Series { author_id: book.author_id, last_round: book.round })
  db.books.put(author.book_id, Book { ..book, series_id })
  for (key, reading) in db.readings.all().under(author.book_id).to_list() {
    if reading.opened >= 1 {
      db.trails.insert((series_id, key.1), Trail { book_ids: [author.book_id] })
    }
  }

  series_id
}
