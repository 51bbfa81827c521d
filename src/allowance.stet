// How much one account may keep, so that it can't fill the server.
import calls
import ./state { State }

pub const max_books = 50
pub const max_characters = 20_000_000

// The books that they wrote, and not those that they read.
pub fn books_used(db: State, user_id: Str) -> Int { db.books.count_by(it => it.author, user_id) }

// The chapter text in those books. An index has each book's total, so this reads none of it.
pub fn characters_used(db: State, user_id: Str) -> Int {
  book_ids = db.books.all_with_key(it => it.author, user_id).keys()
  book_ids.sum(id => db.chapters.sum_by(it => it.characters, id))
}

pub fn check_room_for_book(db: State, user_id: Str) {
  if books_used(db, user_id) >= max_books {
    fail calls.invalid(
      "You can have at most {max_books} books of your own. Deleting a book makes room."
    )
  }
}

// Call this after saving text, with what `characters_used` gave before. A refusal undoes the save.
pub fn check_characters(db: State, user_id: Str, used_before: Int) {
  used = characters_used(db, user_id)
  if used > max_characters and used > used_before {
    fail calls.invalid(
      "Your books can have at most {max_characters.with_commas()} characters of text among them. Deleting a book makes room."
    )
  }
}
