// What a reader sees and does.
import calls
import server/backend { Tx, User }
import server/private_rows { Private }
import ../share/refusals { would_move_on }
import ../share/responses { Interest, QuitReason }
import ./access
import ./facts
import ./invariants
import ./invitations { Jacket }
import ./progress { Progress, Standing }
import ./rows { Note, Quit, Reaction, Reading }
import ./state { State }

// A reader's place in a book.
pub data Bookmark { key book_id: Text, jacket: Jacket, progress: Progress, standing: Standing }

// What a reader said, as it's shown to them and to the author.
pub data ShownReaction { interest: Interest, guess: Text, comment: Text }
pub data ShownQuit { reason: QuitReason, comment: Text }

pub data OpenedChapter { key number: Int, title: Text, reaction: ShownReaction? }
pub data Journal { bookmark: Bookmark, chapters: List<OpenedChapter>, quit: ShownQuit? }

pub fn ShownReaction.new(saved: Reaction) -> ShownReaction {
  ShownReaction { interest: saved.interest, guess: saved.guess, comment: saved.comment }
}

pub fn ShownQuit.new(saved: Quit) -> ShownQuit {
  ShownQuit { reason: saved.reason, comment: saved.comment }
}

pub spec fn shows_reaction(shown: ShownReaction?, saved: Reaction?) -> Bool {
  shown?.interest == saved?.interest
    and shown?.guess == saved?.guess
    and shown?.comment == saved?.comment
}

pub spec fn shows_quit(shown: ShownQuit?, saved: Quit?) -> Bool {
  shown?.reason == saved?.reason and shown?.comment == saved?.comment
}

fn bookmark(db: State, reader: access.Reader) -> Bookmark {
  Bookmark {
    book_id: reader.book_id,
    jacket: invitations.jacket(db, reader.book),
    progress: reader.progress,
    standing: reader.progress.standing(reader.book),
  }
}

export query shelf(user: User, db: State) -> List<Bookmark> {
  claim if invariants.hold(db) { succeeds }
  claim if succeeds {
    every listed in result { facts.is_reader(db, listed.book_id, user.id) }
  }

  claim if succeeds {
    every book_id: Text {
      if facts.is_reader(db, book_id, user.id) {
        any listed in result { listed.book_id == book_id }
      }
    }
  }

  access.books_joined(db, user).map(id => bookmark(db, access.reader(db, user, id)))
}

// The chapters that the reader has opened, and what they said about each.
export query journal(user: User, db: State, book_id: Text) -> Journal {
  claim succeeds == facts.is_reader(db, book_id, user.id)
  claim if succeeds {
    result.chapters.size == facts.opened(db, book_id, user.id)
      and every index, listed in result.chapters {
        is_entry_for(listed, db, book_id, user.id, index + 1)
      }
  }

  claim if succeeds { shows_quit(result.quit, facts.quit(db, book_id, user.id)) }
  claim if succeeds {
    result.bookmark.progress == facts.progress_of(db, book_id, user.id)
  }

  reader = access.reader(db, user, book_id)
  var chapters = List<OpenedChapter>()
  for number in 1..=reader.progress.opened {
    title = reader.chapter(db, number, chapter => Text(chapter.title))
    reaction = reader.own_reaction(db, number).map(saved => ShownReaction(saved))
    chapters.push(OpenedChapter { number, title, reaction })
  }

  quit = reader.own_quit(db).map(saved => ShownQuit(saved))
  Journal { bookmark: bookmark(db, reader), chapters, quit }
}

spec fn is_entry_for(
  listed: OpenedChapter,
  db: State,
  book_id: Str,
  reader_id: Str,
  number: Int,
) -> Bool {
  listed.number == number
    and facts.chapter(db, book_id, number)?.title == listed.title
    and shows_reaction(listed.reaction, facts.reaction(db, book_id, reader_id, number))
}

export query chapter_text(user: User, db: State, book_id: Text, number: Int) -> Text {
  claim succeeds
    == (facts.is_reader(db, book_id, user.id) and 1 <= number <= facts.opened(db, book_id, user.id))
  claim if succeeds { facts.chapter(db, book_id, number)?.text == result }

  access.reader(db, user, book_id).chapter(db, number, chapter => Text(chapter.text))
}

// The claims above are about calls that return. This shows that no missing row stops one.
pub fn reading_finds_its_rows(user: User, db: State, book_id: Text, number: Int) {
  proved require invariants.hold(db)
  claim never panics

  _ = journal(user, db, book_id) catch _ {}
  _ = chapter_text(user, db, book_id, number) catch _ {}
}

// Opening is saved before any text is shown, so the server knows what each guess was made without.
// `may_move_on` is their word that this may end their part in another round.
export mutation open(
  user: User,
  edit db: State,
  edit tx: Tx,
  book_id: Text,
  number: Int,
  may_move_on: Bool = false,
) {
  claim succeeds
    == old (facts.is_reader(db, book_id, user.id)
      and is_unlocked(db, book_id, user.id, number)
      and (may_move_on or not would_leave_a_round(db, book_id, user.id)))
  claim if succeeds { facts.opened(db, book_id, user.id) >= number }
  claim facts.opened(db, book_id, user.id) <= max(old facts.opened(db, book_id, user.id), number)

  // Opening a round's first chapter is what begins it, and nothing else does.
  spec begun = old facts.rounds_begun(db, book_id, user.id)
  claim if succeeds and db.books.row(book_id)?.series_id is not none {
    facts.rounds_begun(db, book_id, user.id)
      == if old facts.opened(db, book_id, user.id) == 0 { begun + [book_id] } else { begun }
  }

  claim if succeeds
      and invariants.hold(old db)
      and number > old facts.opened(db, book_id, user.id) {
    facts.is_returning(db, book_id, user.id)
      or old facts.has_read_no_other_round(db, book_id, user.id)
  }

  reader = access.reader(db, user, book_id)
  if 1 <= number <= reader.progress.opened { return }
  reader.progress.check_may_open(reader.book, number)
  if number == 1 and reader.book.series_id is some(series_id) {
    var trail = db.trail(reader.book, user.id)
    if trail.book_ids.last() is some(current) and db.books.has(current) and not may_move_on {
      message = "Opening this would end your part in another round of the book."
      fail calls.forbidden(message).with_code(would_move_on)
    }

    trail.book_ids.push(book_id)
    db.trails.put((series_id, user.id), trail)
  }

  db.readings.put((book_id, user.id), Reading { opened: number, active_at: tx.now })
}

// Whether they haven't begun this round, and the last that they did begin is still there.
spec fn would_leave_a_round(db: State, book_id: Str, reader_id: Str) -> Bool {
  facts.opened(db, book_id, reader_id) == 0
    and facts.rounds_begun(db, book_id, reader_id).last() is some(current)
    and db.books.row(current) is not none
}

spec fn is_unlocked(db: State, book_id: Str, reader_id: Str, number: Int) -> Bool {
  place = facts.progress_of(db, book_id, reader_id)
  is_next = number == place.opened + 1 and number <= facts.chapter_count(db, book_id)
  1 <= number <= place.opened
    or (is_next
      and not place.has_given_up
      and not place.has_moved_on
      and (number == 1 or place.has_reacted))
}

export mutation react(
  user: User,
  edit db: State,
  edit tx: Tx,
  book_id: Text,
  number: Int,
  interest: Interest,
  guess: Note = "",
  comment: Note = "",
) {
  spec place = old facts.progress_of(db, book_id, user.id)
  claim succeeds
    == (old facts.is_reader(db, book_id, user.id)
      and number == place.opened > 0
      and not place.has_reacted
      and not place.has_given_up
      and not place.has_moved_on
      and (not guess.is_blank() or old facts.is_ending(db, book_id, number)))
  claim if succeeds {
    facts.reaction(db, book_id, user.id, number)
      == Reaction { interest, guess, comment, at: tx.now }
  }

  claim if succeeds and invariants.hold(old db) {
    facts.is_returning(db, book_id, user.id)
      or old facts.has_read_no_other_round(db, book_id, user.id)
  }

  claim facts.opened(db, book_id, user.id) == place.opened

  reader = access.reader(db, user, book_id)
  reader.progress.check_may_react(number)
  is_ending = reader.book.is_complete and number == reader.book.chapter_ids.size
  if guess.is_blank() and not is_ending {
    fail calls.invalid("Make a guess, however wild.", field: "guess")
  }

  reaction = Reaction { interest, guess, comment, at: tx.now }
  db.reactions.insert((book_id, user.id, number), Private(book_id, reaction))
  db.readings.put((book_id, user.id), Reading { opened: number, active_at: tx.now })
}
