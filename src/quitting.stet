// A reader's word that they're giving up. Any export in this file could call `give_up` for someone
// who didn't ask to, so it has to stay the only one. quitting.tests checks that, and main.stet
// claims that no other file calls it.
import server/backend { Tx, User }
import ../share/responses { QuitReason }
import ./access
import ./facts
import ./invariants
import ./rows { Note, Quit, Reading }
import ./state { State }

export mutation give_up(
  user: User,
  edit db: State,
  edit tx: Tx,
  book_id: Text,
  number: Int,
  reason: QuitReason,
  comment: Note = "",
) {
  spec place = old facts.progress_of(db, book_id, user.id)
  claim if invariants.hold(old db) {
    succeeds
      == (old facts.is_reader(db, book_id, user.id)
        and number == place.opened > 0
        and not place.has_given_up
        and not place.has_moved_on
        and not (place.has_reacted and old facts.is_ending(db, book_id, number)))
  }

  claim if succeeds {
    facts.quit(db, book_id, user.id) == Quit { reason, comment, at: tx.now }
  }

  claim if succeeds and invariants.hold(old db) {
    facts.is_returning(db, book_id, user.id)
      or old facts.has_read_no_other_round(db, book_id, user.id)
  }

  claim facts.opened(db, book_id, user.id) == place.opened

  reader = access.reader(db, user, book_id)
  reader.progress.check_may_give_up(reader.book, number)
  db.add_quit(book_id, user.id, Quit { reason, comment, at: tx.now })
  db.readings.put((book_id, user.id), Reading { opened: number, active_at: tx.now })
}
