// A book's rounds. Each is a Book of its own, which starts as a copy of the one before.
import calls
import server/backend { Tx, User }
import server/private_rows { Private }
import ./access { Author }
import ./allowance
import ./facts
import ./invariants
import ./rows { Book, Series, Trail }
import ./state { State }

pub data Round { key book_id: Text, number: Int }

// `remaining` is in order, and `next_number` is the one that a new round would get.
pub data Rounds { remaining: List<Round>, next_number: Int }

// The rounds of this book that haven't been deleted, including this one, in order.
pub fn remaining(db: State, author: Author) -> List<Round> {
  claim if db.books.row(author.book_id) == author.book {
    are_the_rounds(result, db, author.book_id)
  }

  series_id =
    author.book.series_id else return [Round { book_id: author.book_id, number: author.book.round }]
  books = db.books.all_with_key(it => it.series, series_id).to_list()
  books.map(((book_id, book)) => Round { book_id, number: book.round }).sorted_by(it => it.number)
}

pub spec fn are_the_rounds(rounds: [Round], db: State, book_id: Str) -> Bool {
  (every it in rounds {
    db.books.row(it.book_id)?.round == it.number
      and (it.book_id == book_id or facts.is_other_round(db, book_id, it.book_id))
  })
    and (every id: Text {
      if id == book_id or facts.is_other_round(db, book_id, id) {
        any it in rounds { it.book_id == id }
      }
    })
    and every i in 0..rounds.size {
      every j in 0..i { rounds[j].number <= rounds[i].number }
    }
}

fn next_number(db: State, book: Book) -> Int {
  series_id = book.series_id else return book.round + 1
  series = db.series.get(series_id) else panic("a series lasts as long as any of its rounds")
  series.last_round + 1
}

export query list(user: User, db: State, book_id: Text) -> Rounds {
  claim succeeds == facts.is_author(db, book_id, user.id)
  claim if succeeds { are_the_rounds(result.remaining, db, book_id) }

  author = access.author(db, user, book_id)
  Rounds { remaining: remaining(db, author), next_number: next_number(db, author.book) }
}

// Starts the round after this one, and returns its book's id.
export mutation start(user: User, edit db: State, edit tx: Tx, book_id: Text) -> Text {
  claim if succeeds {
    old (facts.is_author(db, book_id, user.id) and is_latest(db, book_id))
  }

  claim if succeeds { facts.is_other_round(db, result, book_id) }
  claim if succeeds and invariants.hold(old db) { is_copy(db, result, book_id) }
  claim if succeeds and invariants.hold(old db) { is_unread(db, result) }

  claim if succeeds and invariants.hold(old db) {
    (old db).books.row(result) is none and facts.spares_other_rounds(old db, db, result)
  }

  author = access.author(db, user, book_id)
  if remaining(db, author).any(it => it.number > author.book.round) {
    fail calls.forbidden("There's a later round already. Start the next one from the latest.")
  }

  allowance.check_room_for_book(db, user.id)
  used_before = allowance.characters_used(db, user.id)
  round = next_number(db, author.book)
  series_id = author.book.series_id else begin_series(edit db, edit tx, author)
  db.series.put(series_id, Series { author_id: user.id, last_round: round })

  id = tx.new_id()
  db.books.insert(id, Book { ..author.book, round, series_id })
  db.twists.insert(id, Private(id, author.twist(db)))
  prove (old db).books.row(id) is none
  prove if invariants.hold(old db) { is_unread(db, id) }
  prove if invariants.hold(old db) { facts.spares_other_rounds(old db, db, id) }
  prove facts.twist(db, id) == facts.twist(db, book_id)
  copy_chapters(edit db, author, id)
  allowance.check_characters(db, user.id, used_before)
  id
}

// A copy keeps its chapter's id, which is how a comparison knows that it's the same chapter.
fn copy_chapters(edit db: State, author: Author, to: Str) {
  claim if succeeds {
    has_copies(old db, db, author.book_id, to, author.book.chapter_ids)
  }

  ids = author.book.chapter_ids
  for done, id in ids {
    invariant has_copies(old db, db, author.book_id, to, ids[..done])

    db.chapters.insert((to, id), Private(to, author.chapter(db, id, saved => copy saved)))
  }
}

// Whether these chapters have been copied to a book that didn't have them, and no other has
// changed.
spec fn has_copies(before: State, after: State, from: Str, to: Str, ids: [Text]) -> Bool {
  every key: (Text, Text) {
    if key.0 == to and ids.has(key.1) {
      before.chapters.row(key) is none
        and after.chapters.row(key)?.owner == to
        and facts.chapter_by_id(after, to, key.1) == facts.chapter_by_id(before, from, key.1)
    } else {
      identical(after.chapters.row(key), before.chapters.row(key))
    }
  }
}

spec fn is_latest(db: State, book_id: Str) -> Bool {
  every id: Text {
    if facts.is_other_round(db, book_id, id) {
      (db.books.row(id)?.round else 0) <= (db.books.row(book_id)?.round else 0)
    }
  }
}

spec fn is_copy(db: State, copy_id: Str, book_id: Str) -> Bool {
  (some(now), some(was)) = (db.books.row(copy_id), db.books.row(book_id)) else return false
  now.title == was.title
    and now.blurb == was.blurb
    and now.is_complete == was.is_complete
    and now.chapter_ids == was.chapter_ids
    and facts.twist(db, copy_id) == facts.twist(db, book_id)
    and every id in was.chapter_ids {
      facts.chapter_by_id(db, copy_id, id) == facts.chapter_by_id(db, book_id, id)
    }
}

// With no readers, it has no reactions, quits or marks either.
spec fn is_unread(db: State, book_id: Str) -> Bool {
  every reader_id: Text { db.readings.row((book_id, reader_id)) is none }
}

// Makes a book the first round of a new series, and returns the series' id.
fn begin_series(edit db: State, edit tx: Tx, author: Author) -> Text {
  claim if invariants.hold(old db)
      and (old db).books.row(author.book_id) == author.book
      and author.book.series_id is none {
    invariants.hold(db) and every id: Text {
      every reader_id: Text {
        facts.is_returning(db, id, reader_id) == old facts.is_returning(db, id, reader_id)
          and facts.has_moved_on(db, id, reader_id) == old facts.has_moved_on(db, id, reader_id)
      }
    }
  }

  (series_id, book) = (tx.new_id(), author.book)
  db.series.insert(series_id, Series { author_id: book.author_id, last_round: book.round })
  db.books.put(author.book_id, Book { ..book, series_id })
  add_trails(edit db, series_id, author.book_id)
  series_id
}

// Gives a trail to each reader who has begun a series' first round.
fn add_trails(edit db: State, series_id: Str, book_id: Str) {
  claim every key: (Text, Text) {
    if key.0 == series_id and facts.opened(db, book_id, key.1) >= 1 {
      (old db).trails.row(key) is none and db.trails.row(key)?.book_ids == [book_id]
    } else {
      identical(db.trails.row(key), (old db).trails.row(key))
    }
  }

  readings = db.readings.all().under(book_id).to_list()
  for done, (key, reading) in readings {
    invariant every it: (Text, Text) {
      if it.0 == series_id and readings[..done].any(row => row.0.1 == it.1 and row.1.opened >= 1) {
        (old db).trails.row(it) is none and db.trails.row(it)?.book_ids == [book_id]
      } else {
        identical(db.trails.row(it), (old db).trails.row(it))
      }
    }

    if reading.opened >= 1 {
      db.trails.insert((series_id, key.1), Trail { book_ids: [book_id] })
    }
  }
}
