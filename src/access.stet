// Who may see and do what. Queries and mutations get their rows from these functions, and don't
// test the user themselves.
import calls
import server/backend { User }
import ./rows { Book }
import ./state { State }

// A stranger gets the same answer whether or not the book exists.
const no_such_book = "That book isn't on your shelf. It may have been deleted."

// A user who wrote this book. Only this module can make one, so nothing can skip the check.
pub check Author { pub readonly book_id: Text, pub readonly book: Book }

pub fn author(db: State, user: User, book_id: Str) -> Author {
  claim succeeds == (db.books.row(book_id)?.author_id == user.id)

  book = db.books.get(book_id) else fail calls.not_found(no_such_book)
  if book.author_id != user.id { fail calls.not_found(no_such_book) }
  Author { book_id, book }
}

// The ids of the books that the user wrote, newest first.
pub fn books_written(db: State, user: User) -> List<Text> {
  db.books.all_with_key(it => it.author, user.id).reversed().keys()
}
