// Who may see and do what. Queries and mutations get their rows from these functions, and don't
// test the user themselves.
import calls
import server/backend { User }
import server/private_rows { Private }
import ./rows { Book, Chapter, Twist }
import ./state { State }

// A stranger gets the same answer whether or not the book exists.
const no_such_book = "That book isn't on your shelf. It may have been deleted."

// A user who wrote this book. Only this module can make one, so nothing can skip the check.
pub check Author { pub readonly book_id: Text, pub readonly book: Book, key: private_rows.Reader }

pub fn author(db: State, user: User, book_id: Str) -> Author {
  claim succeeds == (db.books.row(book_id)?.author_id == user.id)

  book = db.books.get(book_id) else fail calls.not_found(no_such_book)
  if book.author_id != user.id { fail calls.not_found(no_such_book) }
  Author { book_id, book, key: private_rows.read_as(book_id) }
}

// The ids of the books that the user wrote, newest first.
pub fn books_written(db: State, user: User) -> List<Text> {
  db.books.all_with_key(it => it.author, user.id).reversed().keys()
}

// Returns what `describe` makes of a chapter, which saves copying its text.
pub fn Author.chapter<T: Owned>(self, db: State, chapter_id: Str, describe: fn(Chapter) -> T) -> T {
  db.chapters.read((@book_id, chapter_id), stored => describe(unseal(stored, @key)))
    else fail calls.not_found("That chapter has been deleted.")
}

pub fn Author.twist(self, db: State) -> Twist {
  stored = db.twists.get(@book_id) else return Twist {}
  copy unseal(stored, @key)
}

fn unseal<T>(stored: Private<T>, key: private_rows.Reader) -> read T {
  from stored

  stored.read(key) else panic("a row's owner is the book that it's kept under")
}
