// The rules that every change has to follow. `State.rules` calls each with the State as it was
// before the change and after it, and with the id of the user who made it.
import ./state { State }

pub fn only_authors_change_books(before: State, after: State, user_id: Str) -> Bool {
  after.books.all_old_rows(before.books, book => book.author_id == user_id)
    and after.books.all_new_values(before.books, book => book.author_id, id => id == user_id)
}

pub fn only_authors_change_contents(before: State, after: State, user_id: Str) -> Bool {
  after.chapters.all_changes(before.chapters, (key, _, _) => is_author(before, key.0, user_id))
    and after.twists.all_changes(before.twists, (id, _, _) => is_author(before, id, user_id))
    and after.invitations.all_changes(
      before.invitations,
      (id, _, _) => is_author(before, id, user_id),
    )
}

pub fn readers_act_for_themselves(before: State, after: State, user_id: Str) -> Bool {
  after.readings.all_changes(before.readings, (key, _, _) => may_read(before, key, user_id))
    and after.quits.all_changes(before.quits, (key, _, _) => may_read(before, key, user_id))
    and after.reactions.all_changes(
      before.reactions,
      (key, _, _) => may_read(before, (key.0, key.1), user_id),
    )
}

fn may_read(db: State, key: (Text, Text), user_id: Str) -> Bool {
  (book_id, reader_id) = key
  reader_id == user_id and db.books.has(book_id) and not is_author(db, book_id, user_id)
}

fn is_author(db: State, book_id: Str, user_id: Str) -> Bool {
  db.books.get(book_id)?.author_id == user_id
}
