// A book's readers, as its author sees them.
import calls
import fields
import server/backend { Tx, User }
import ../share/responses { Interest }
import ./access
import ./account
import ./progress { Standing }
import ./state { State }
import ./twists

pub data ListedReader {
  id: Text,
  name: Text,
  standing: Standing,
  opened: Int,
  ratings: List<Interest>,
  foresaw_after: Int?,
  is_surprised: Bool,
  active_at: Moment,
  is_removed: Bool,
}

pub ListedReader is fields.Fields

export query list(user: User, db: State, book_id: Text) -> List<ListedReader> {
  author = access.author(db, user, book_id)
  twist = twists.chapter_number(db, author)
  author.journeys(db).map(reader => ListedReader {
    id: reader.reader_id,
    name: account.name_of(db, reader.reader_id),
    standing: reader.progress.standing(author.book),
    opened: reader.progress.opened,
    ratings: reader.answers.map(answer => answer.reaction.interest),
    foresaw_after: if twist is some(number) { reader.foresaw_after(number) } else { none },
    is_surprised: twist is some(number) and reader.is_surprised(number),
    active_at: reader.active_at,
    is_removed: reader.progress.is_removed,
  })
}

// Shuts a reader out, or lets them back in at the place that they had reached.
export mutation set_removed(
  user: User,
  edit db: State,
  edit tx: Tx,
  book_id: Text,
  reader_id: Text,
  is_removed: Bool,
) {
  key = (access.author(db, user, book_id).book_id, reader_id)
  if not db.readings.has(key) { fail calls.not_found("That person hasn't joined this book.") }
  if is_removed { db.removals.put(key, tx.now) } else { db.removals.remove(key) }
}
