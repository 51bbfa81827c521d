// Proves that what a reader is sent about a book gives nothing away. Each function makes one call
// on two States that differ in any secrets at all, and claims that the outcomes are the same, even
// if they're refusals. Nothing calls these. Add one for each new export that a reader may use.
import server/backend { Tx, User }
import ../share/responses { Interest, QuitReason }
import ./facts
import ./feedback { NoteId }
import ./invitations
import ./quitting
import ./reading
import ./rows { Note }
import ./state { State }

// Whether two States agree on all that this person may know of this book. They may differ in its
// twist, its marks on guesses and notes, its link, the chapters that they haven't opened and all
// about other readers. Of its other rounds, they only agree on which this person has begun, and
// whether those remain.
spec fn look_alike(a: State, b: State, book_id: Str, user_id: Str) -> Bool {
  key = (book_id, user_id)
  identical(a.books.row(book_id), b.books.row(book_id))
    and (if a.books.row(book_id) is some(book) {
      identical(a.names.row(book.author_id), b.names.row(book.author_id))
    })
    and identical(a.readings.row(key), b.readings.row(key))
    and identical(a.quits.row(key), b.quits.row(key))
    and identical(a.removals.row(key), b.removals.row(key))
    and facts.rounds_begun(a, book_id, user_id) == facts.rounds_begun(b, book_id, user_id)
    and (every id in facts.rounds_begun(a, book_id, user_id) { a.books.has(id) == b.books.has(id) })
    and (every number: Int {
      identical(
        a.reactions.row((book_id, user_id, number)),
        b.reactions.row((book_id, user_id, number)),
      )
    })
    and every number in 1..=facts.opened(a, book_id, user_id) {
      identical(facts.chapter(a, book_id, number), facts.chapter(b, book_id, number))
    }
}

type Outcome<T, E> = replied(T) | refused(E)

fn outcome<T, E>(call: fn() -> T fails E) -> Outcome<T, E> {
  :replied(call() catch refusal { return :refused(refusal) })
}

pub fn chapter_spoils_nothing(
  user: User,
  a: State,
  b: State,
  book_id: Text,
  number: Int,
) -> ProofOnly<Bool> fails nothing {
  proved require look_alike(a, b, book_id, user.id)
  claim result

  first = outcome(() => reading.chapter_text(user, a, book_id, number))
  second = outcome(() => reading.chapter_text(user, b, book_id, number))
  proof_only(identical(first, second))
}

pub fn journal_spoils_nothing(user: User, a: State, b: State, book_id: Text) -> ProofOnly<Bool>
    fails nothing {
  proved require look_alike(a, b, book_id, user.id)
  claim result

  first = outcome(() => reading.journal(user, a, book_id))
  second = outcome(() => reading.journal(user, b, book_id))
  proof_only(identical(first, second))
}

// The shelf is found by an index of everyone's places, so this one doesn't vary those.
pub fn shelf_spoils_nothing(user: User, a: State, b: State) -> ProofOnly<Bool> fails nothing {
  proved require every book_id: Text { look_alike(a, b, book_id, user.id) }
  proved require identical(a.readings, b.readings) and identical(a.removals, b.removals)
  claim result

  first = outcome(() => reading.shelf(user, a))
  second = outcome(() => reading.shelf(user, b))
  proof_only(identical(first, second))
}

pub fn opening_spoils_nothing(
  user: User,
  edit a: State,
  edit b: State,
  edit tx: Tx,
  book_id: Text,
  number: Int,
  may_move_on: Bool,
) -> ProofOnly<Bool> fails nothing {
  proved require look_alike(a, b, book_id, user.id)
  claim result

  first = outcome(() => reading.open(user, edit a, edit tx, book_id, number, may_move_on))
  second = outcome(() => reading.open(user, edit b, edit tx, book_id, number, may_move_on))
  spec is_same_chapter =
    identical(facts.chapter(a, book_id, number), facts.chapter(b, book_id, number))
  proof_only(
    identical(first, second) and (not is_same_chapter or look_alike(a, b, book_id, user.id))
  )
}

pub fn reacting_spoils_nothing(
  user: User,
  edit a: State,
  edit b: State,
  edit tx: Tx,
  book_id: Text,
  number: Int,
  interest: Interest,
  guess: Note,
  comment: Note,
) -> ProofOnly<Bool> fails nothing {
  proved require look_alike(a, b, book_id, user.id)
  claim result

  first =
    outcome(() => reading.react(user, edit a, edit tx, book_id, number, interest, guess, comment))
  second =
    outcome(() => reading.react(user, edit b, edit tx, book_id, number, interest, guess, comment))
  proof_only(identical(first, second) and look_alike(a, b, book_id, user.id))
}

pub fn giving_up_spoils_nothing(
  user: User,
  edit a: State,
  edit b: State,
  edit tx: Tx,
  book_id: Text,
  number: Int,
  reason: QuitReason,
  comment: Note,
) -> ProofOnly<Bool> fails nothing {
  proved require look_alike(a, b, book_id, user.id)
  claim result

  first = outcome(() => quitting.give_up(user, edit a, edit tx, book_id, number, reason, comment))
  second = outcome(() => quitting.give_up(user, edit b, edit tx, book_id, number, reason, comment))
  proof_only(identical(first, second) and look_alike(a, b, book_id, user.id))
}

// Whether a code works is no secret from whoever tries it, so these two don't vary the link.
pub fn invitation_spoils_nothing(
  user: User?,
  a: State,
  b: State,
  book_id: Text,
  code: Text,
) -> ProofOnly<Bool> fails nothing {
  proved require look_alike(a, b, book_id, user?.id else "")
  proved require facts.invitation_code(a, book_id) == facts.invitation_code(b, book_id)
  claim result

  first = outcome(() => invitations.preview(user, a, book_id, code))
  second = outcome(() => invitations.preview(user, b, book_id, code))
  proof_only(identical(first, second))
}

pub fn joining_spoils_nothing(
  user: User,
  edit a: State,
  edit b: State,
  edit tx: Tx,
  book_id: Text,
  code: Text,
) -> ProofOnly<Bool> fails nothing {
  proved require look_alike(a, b, book_id, user.id)
  proved require facts.invitation_code(a, book_id) == facts.invitation_code(b, book_id)
  claim result

  first = outcome(() => invitations.join(user, edit a, edit tx, book_id, code))
  second = outcome(() => invitations.join(user, edit b, edit tx, book_id, code))
  proof_only(identical(first, second) and look_alike(a, b, book_id, user.id))
}

// Marking a note changes nothing that anyone may know of any book. So by the proofs above, each of
// their calls has the same outcome as if she hadn't.
pub fn marking_a_note_spoils_nothing(
  author: User,
  edit db: State,
  note: NoteId,
  is_right: Bool,
  book_id: Text,
  reader_id: Text,
) fails nothing {
  claim look_alike(old db, db, book_id, reader_id)

  _ = outcome(() => feedback.mark_note(author, edit db, note, is_right))
}
