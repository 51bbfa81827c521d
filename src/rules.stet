// The rules that every change has to follow. `State.rules` calls each with the State as it was
// before the change and after it, and with the id of the user who made it.
import ./state { State }

pub fn only_authors_change_books(before: State, after: State, user_id: Str) -> Bool {
  after.books.all_old_rows(before.books, book => book.author_id == user_id)
    and after.books.all_new_values(before.books, book => book.author_id, id => id == user_id)
}
