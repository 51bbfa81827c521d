// Who may see and do what. Queries and mutations get their rows from these functions, and don't
// test the user themselves.
import calls
import sha256
import server/backend { User }
import server/private_rows { Private }
import ./facts
import ./invariants
import ./journey { Answer, Journey }
import ./progress { Progress }
import ./rows { Book, Chapter, Quit, Reaction, Reading, Twist }
import ./state { State }

// A stranger gets the same answer whether or not the book exists.
const no_such_book = "That book isn't on your shelf. It may have been deleted."

// ## Authors

// A user who wrote this book. Only this module can make one, so nothing can skip the check.
pub check Author { pub readonly book_id: Text, pub readonly book: Book, key: private_rows.Reader }

pub fn author(db: State, user: User, book_id: Str) -> Author {
  claim succeeds == (db.books.row(book_id)?.author_id == user.id)
  claim if succeeds { result.book_id == book_id and result.key.owner == book_id }
  claim if succeeds { db.books.row(book_id) == result.book }

  book = db.books.get(book_id) else fail calls.not_found(no_such_book)
  if book.author_id != user.id { fail calls.not_found(no_such_book) }
  Author { book_id, book, key: private_rows.read_as(book_id) }
}

// The ids of the books that the user wrote, newest first.
pub fn books_written(db: State, user: User) -> List<Text> {
  db.books.all_with_key(it => it.author, user.id).reversed().keys()
}

// Returns what `describe` makes of a chapter, which saves copying its text.
pub fn Author.chapter<T: Owned>(self, db: State, chapter_id: Str, describe: fn(Chapter) -> T) -> T {
  db.chapters.read((@book_id, chapter_id), stored => describe(unseal(stored, @key)))
    else fail calls.not_found("That chapter has been deleted.")
}

pub fn Author.twist(self, db: State) -> Twist {
  stored = db.twists.get(@book_id) else return Twist {}
  copy unseal(stored, @key)
}

pub fn Author.invitation_code(self, db: State) -> Text? {
  copy unseal(try db.invitations.get(@book_id), @key)
}

pub fn Author.reaction(self, db: State, reader_id: Str, number: Int) -> Reaction? {
  copy unseal(try db.reactions.get((@book_id, reader_id, number)), @key)
}

pub fn Author.quit(self, db: State, reader_id: Str) -> Quit? {
  copy unseal(try db.quits.get((@book_id, reader_id)), @key)
}

// One for each of the book's readers, in the order that their accounts were made.
pub fn Author.journeys(self, db: State) -> List<Journey> {
  claim result.map(it => it.reader_id) == facts.readers(db, @book_id)
  claim if invariants.hold(db) and db.books.row(@book_id) == @book {
    every it in result { facts.is_true_journey(it, db, @book_id) }
  }

  readings = db.readings.all().under(@book_id).to_list()
  prove readings.map(row => row.0.1) == facts.readers(db, @book_id) by {
    same_members_sorted(readings.map(row => row.0.1), facts.readers(db, @book_id), (a, b) => a < b)
  }

  readings.map(((key, reading)) => Journey {
    reader_id: key.1,
    is_returning: @is_returning(db, key.1),
    progress: progress_of(db, @book_id, @book, key.1, reading),
    active_at: reading.active_at,
    answers: @answers(db, key.1),
    quit: @quit(db, key.1),
    is_note_right: db.note_marks.get(key) is some(stored) and unseal(stored, @key),
  })
}

fn Author.is_returning(self, db: State, reader_id: Str) -> Bool {
  db.trail(@book, reader_id).is_returning_to(@book_id)
}

pub fn Author.returning_count(self, db: State) -> Int {
  if @book.series_id is none { return 0 }
  db.readings.all().under(@book_id).keys().count(key => @is_returning(db, key.1))
}

fn Author.answers(self, db: State, reader_id: Str) -> List<Answer> {
  claim if invariants.hold(db) { facts.are_answers_of(result, db, @book_id, reader_id) }

  saved = db.reactions.all().under((@book_id, reader_id)).to_list()
  prove if invariants.hold(db) {
    every index, row in saved { row.0.2 == index + 1 }
  } by {
    reactions_have_no_gaps(db, @book_id, reader_id, saved.map(row => row.0), saved.size)
  }

  saved.map(((key, stored)) => Answer {
    reaction: unseal(stored, @key),
    mark: db.marks.get(key).map(mark => copy unseal(mark, @key)),
  })
}

// One reader's reactions, in the order of their keys, are to chapters 1, 2, 3 and so on.
proof fn reactions_have_no_gaps(
  db: State,
  book_id: Str,
  reader_id: Str,
  keys: [(Text, Text, Int)],
  count: Int,
) {
  require invariants.hold(db) and 0 <= count <= keys.size
  require every key in keys {
    key.0 == book_id and key.1 == reader_id and db.reactions.row(key) is not none
  }

  require every number: Int {
    if db.reactions.row((book_id, reader_id, number)) is not none {
      any key in keys { key.2 == number }
    }
  }

  require every i in 0..keys.size {
    every j in 0..i { keys[j].2 < keys[i].2 }
  }

  claim every index in 0..count { keys[index].2 == index + 1 }

  if count > 0 {
    reactions_have_no_gaps(db, book_id, reader_id, keys, count - 1)
  }
}

// ## Readers

// A user who has joined this book. Its key stays in this module, so the methods below are all that
// a reader can be shown of the book's private rows.
pub check Reader {
  pub readonly book_id: Text,
  pub readonly book: Book,
  pub readonly progress: Progress,
  id: Text,
  key: private_rows.Reader,
}

pub fn reader(db: State, user: User, book_id: Str) -> Reader {
  claim if succeeds {
    result.id == user.id
      and result.book_id == book_id
      and result.key.owner == book_id
      and db.books.row(book_id) == result.book
      and db.removals.row((book_id, user.id)) is none
      and db.readings.row((book_id, user.id))?.opened == result.progress.opened
  }

  book = db.books.get(book_id) else fail calls.not_found(no_such_book)
  if book.author_id == user.id { fail calls.not_found(no_such_book) }
  reading = db.readings.get((book_id, user.id)) else fail calls.not_found(no_such_book)
  check_not_removed(db, user, book_id)
  progress = progress_of(db, book_id, book, user.id, reading)
  Reader { book_id, book, progress, id: user.id, key: private_rows.read_as(book_id) }
}

fn check_not_removed(db: State, user: User, book_id: Str) {
  if db.removals.has((book_id, user.id)) {
    fail calls.forbidden("The author has removed you from this book.")
  }
}

fn progress_of(db: State, book_id: Str, book: Book, reader_id: Str, reading: Reading) -> Progress {
  Progress {
    opened: reading.opened,
    has_reacted: db.reactions.has((book_id, reader_id, reading.opened)),
    has_given_up: db.quits.has((book_id, reader_id)),
    is_removed: db.removals.has((book_id, reader_id)),
    has_moved_on: db.trail(book, reader_id).has_left(book_id),
  }
}

// The ids of the books that the user has joined and can still read, newest first.
pub fn books_joined(db: State, user: User) -> List<Text> {
  claim every id in result {
    db.readings.row((id, user.id)) is not none and db.removals.row((id, user.id)) is none
  }

  claim every id: Text {
    if db.readings.row((id, user.id)) is not none and db.removals.row((id, user.id)) is none {
      result.has(id)
    }
  }

  joined = db.readings.all_with_key(it => it.reader, user.id).reversed().keys()
  prove every key in joined { key.1 == user.id }
  prove every id: Text {
    if db.readings.row((id, user.id)) is not none {
      any key in joined { key.0 == id }
    }
  }

  joined.filter(key => not db.removals.has(key)).map(key => copy key.0)
}

// Returns what `describe` makes of a chapter that the reader has opened.
pub fn Reader.chapter<T: Owned>(self, db: State, number: Int, describe: fn(Chapter) -> T) -> T {
  chapter_id = @opened_chapter_id(number)
  db.chapters.read((@book_id, chapter_id), stored => describe(unseal(stored, @key)))
    else panic("a chapter that has been opened is never deleted")
}

fn Reader.opened_chapter_id(self, number: Int) -> Text {
  claim succeeds == (1 <= number <= @progress.opened)
  claim if succeeds { @book.chapter_ids.get(number - 1) == result }

  if not (1 <= number <= @progress.opened) {
    fail calls.forbidden("You haven't opened chapter {number} yet.")
  }

  @book.chapter_ids[number - 1]
}

pub fn Reader.own_reaction(self, db: State, number: Int) -> Reaction? {
  copy unseal(try db.reactions.get((@book_id, @id, number)), @key)
}

pub fn Reader.own_quit(self, db: State) -> Quit? {
  copy unseal(try db.quits.get((@book_id, @id)), @key)
}

// ## Invitations

// Returns the book if `code` is the one in its link.
pub fn invited_to(db: State, book_id: Str, code: Str) -> Book {
  claim succeeds
    == (db.books.row(book_id) is not none and facts.invitation_code(db, book_id) == code)
  claim if succeeds { db.books.row(book_id) == result }
  claim if succeeds {
    db.invitations.row(book_id) is some(saved) and saved.read(private_rows.read_as(book_id)) == code
  }

  if db.books.get(book_id) is some(book)
      and db.invitations.get(book_id) is some(stored)
      and sha256.constant_time_eq(unseal(stored, private_rows.read_as(book_id)), code) {
    return book
  }

  fail calls.not_found("That invitation no longer works. Ask the author for a new one.")
}

pub fn check_may_join(db: State, user: User, book_id: Str, code: Str) {
  if invited_to(db, book_id, code).author_id == user.id {
    fail calls.forbidden("You can't be a test reader of your own book.")
  }

  check_not_removed(db, user, book_id)
}

// What someone who has a book's link is to that book.
pub type Relation = visitor | newcomer | reader | removed | author

pub fn relation(db: State, user: User?, book_id: Str) -> Relation {
  user_id = user?.id else return :visitor
  if db.books.get(book_id)?.author_id == user_id { return :author }
  if db.removals.has((book_id, user_id)) { return :removed }
  if db.readings.has((book_id, user_id)) { :reader } else { :newcomer }
}

// ## Private rows

fn unseal<T>(stored: Private<T>, key: private_rows.Reader) -> read T {
  from stored

  stored.read(key) else panic("a row's owner is the book that it's kept under")
}
