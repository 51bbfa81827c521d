// A book's invitation link, and joining by it.
import codec
import server/backend { After, Tx, User }
import server/private_rows { Private }
import ./access
import ./account
import ./facts
import ./rows { Book, Reading }
import ./state { State }

// What a book's readers, and anyone with its link, are told about it.
pub data Jacket {
  title: Text,
  blurb: Text,
  author: Text,
  chapter_count: Int,
  is_complete: Bool,
  round: Int,
}

pub fn jacket(db: State, book: Book) -> Jacket {
  Jacket {
    title: book.title,
    blurb: book.blurb,
    author: account.name_of(db, book.author_id),
    chapter_count: book.chapter_ids.size,
    is_complete: book.is_complete,
    round: book.round,
  }
}

// ## For the author

// The secret part of the link, or none while it's turned off.
export query current_code(user: User, db: State, book_id: Text) -> Text? {
  claim succeeds == facts.is_author(db, book_id, user.id)

  access.author(db, user, book_id).invitation_code(db)
}

// Makes a link, in place of any that the book had. A transaction can't draw random numbers, so
// NewLink's `save` is the transaction.
export mutation renew(_: User, book_id: Text) -> After<NewLink, ()> {
  After(NewLink { book_id, code: codec.hex(Random.bytes(16)) })
}

data NewLink { book_id: Text, code: Text }

NewLink is backend.Change {
  fn save(self, user: User, edit db: State, edit _tx: Tx) {
    claim if succeeds { facts.invitation_code(db, @book_id) == @code }

    id = access.author(db, user, @book_id).book_id
    db.invitations.put(id, Private(id, @code))
  }
}

export mutation turn_off(user: User, edit db: State, book_id: Text) {
  claim succeeds == old facts.is_author(db, book_id, user.id)
  claim if succeeds { facts.invitation_code(db, book_id) is none }

  db.invitations.remove(access.author(db, user, book_id).book_id)
}

// ## For whoever has the link

pub data Invitation { jacket: Jacket, relation: access.Relation }

spec fn may_join(db: State, book_id: Str, code: Str, user_id: Str) -> Bool {
  facts.invitation_code(db, book_id) == code
    and db.books.row(book_id) is some(book)
    and book.author_id != user_id
    and db.removals.row((book_id, user_id)) is none
}

export query preview(user: User?, db: State, book_id: Text, code: Text) -> Invitation by anyone {
  // The page offers to read or to join by this, and `journal` and `join` have to agree.
  claim if succeeds and user is some(person) {
    (result.relation is :reader) == facts.is_reader(db, book_id, person.id)
      and (result.relation is :reader | :newcomer) == may_join(db, book_id, code, person.id)
  }

  book = access.invited_to(db, book_id, code)
  Invitation { jacket: jacket(db, book), relation: access.relation(db, user, book_id) }
}

// Joining a second time changes nothing, so nobody can start a book afresh.
export mutation join(user: User, edit db: State, edit tx: Tx, book_id: Text, code: Text) {
  claim succeeds == old may_join(db, book_id, code, user.id)
  claim if succeeds { facts.is_reader(db, book_id, user.id) }
  claim facts.opened(db, book_id, user.id) == old facts.opened(db, book_id, user.id)

  access.check_may_join(db, user, book_id, code)
  if not db.readings.has((book_id, user.id)) {
    db.readings.insert((book_id, user.id), Reading { active_at: tx.now })
  }
}
