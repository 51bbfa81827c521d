// How much one account may keep, so that it can't fill the server.
import ./state { State }

pub const max_books = 50
pub const max_characters = 20_000_000

// The books that they wrote, and not those that they read.
pub fn books_used(db: State, user_id: Str) -> Int { db.books.count_by(it => it.author, user_id) }

// The chapter text in those books. An index has each book's total, so this reads none of it.
pub fn characters_used(db: State, user_id: Str) -> Int {
  book_ids = db.books.all_with_key(it => it.author, user_id).keys()
  book_ids.sum(id => db.chapters.sum_by(it => it.characters, id))
}
