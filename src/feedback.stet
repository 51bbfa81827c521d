// Readers' reactions as the author reads them, and her marks on their guesses and parting notes.
import calls
import server/backend { User }
import server/private_rows { Private }
import ./access { Author }
import ./account
import ./chapters
import ./facts
import ./invariants
import ./journey { Journey }
import ./reading { ShownQuit, ShownReaction }
import ./rows { Mark, Quit }
import ./state { State }
import ./twists

// A saved `Reaction` as the author sees it, with her mark on its guess.
pub data Response {
  key reader_id: Text,
  reader: Text,
  is_returning: Bool,
  reaction: ShownReaction,
  mark: Mark?,
  is_to_earlier_draft: Bool,
}

// A saved `Quit` as the author sees it. `can_be_marked` and `is_right` are about its parting note,
// which is `quit.comment`.
pub data Farewell {
  key reader_id: Text,
  reader: Text,
  is_returning: Bool,
  quit: ShownQuit,
  can_be_marked: Bool,
  is_right: Bool,
  is_to_earlier_draft: Bool,
}

// `is_too_late` says that guesses after this chapter can't count as foreseeing the twist.
pub data ChapterFeedback {
  key number: Int,
  title: Text,
  is_too_late: Bool,
  responses: List<Response> = [],
  farewells: List<Farewell> = [],
}

export query by_chapter(user: User, db: State, book_id: Text) -> List<ChapterFeedback> {
  claim if succeeds { facts.is_author(db, book_id, user.id) }
  claim if invariants.hold(db) and facts.is_author(db, book_id, user.id) { succeeds }
  claim if succeeds { result.size == facts.chapter_count(db, book_id) }
  claim if succeeds and invariants.hold(db) {
    every index, feedback in result {
      feedback.number == index + 1
        and is_as_saved(feedback, db, book_id)
        and labels_old_drafts(feedback, db, book_id)
    }
  }

  // She isn't asked to mark a guess that's too late, so one that's wrongly so would never count.
  claim if succeeds {
    every index, feedback in result {
      feedback.is_too_late == (facts.twist(db, book_id) is some(twist) and twist <= index + 1)
    }
  }

  author = access.author(db, user, book_id)
  journeys = author.journeys(db)
  List.filled_by(
    author.book.chapter_ids.size,
    index => feedback_on(db, author, journeys, index + 1),
  )
}

// She marks a guess by the reader and the chapter that it's shown under, so those have to be right.
spec fn is_as_saved(feedback: ChapterFeedback, db: State, book_id: Str) -> Bool {
  number = feedback.number
  (every it in feedback.responses {
    reading.shows_reaction(it.reaction, facts.reaction(db, book_id, it.reader_id, number))
      and it.is_returning == facts.is_returning(db, book_id, it.reader_id)
      and it.mark == facts.mark(db, book_id, it.reader_id, number)
  })
    and (every it in feedback.farewells { is_farewell_at(number, it, db, book_id) })
    and feedback.responses.map(it => it.reader_id) == facts.readers(db, book_id)
      .filter(id => facts.reaction(db, book_id, id, number) is not none)
    and feedback.farewells.map(it => it.reader_id)
      == facts.readers(db, book_id).filter(id => facts.quit_at(db, book_id, id, number))
}

spec fn is_farewell_at(number: Int, it: Farewell, db: State, book_id: Str) -> Bool {
  facts.quit_at(db, book_id, it.reader_id, number)
    and it.is_returning == facts.is_returning(db, book_id, it.reader_id)
    and reading.shows_quit(it.quit, facts.quit(db, book_id, it.reader_id))
    and it.can_be_marked == facts.has_note_to_mark(db, book_id, it.reader_id)
    and it.is_right == facts.is_note_right(db, book_id, it.reader_id)
}

// All that was said before the chapter's text was last changed is labeled, and nothing else is.
spec fn labels_old_drafts(feedback: ChapterFeedback, db: State, book_id: Str) -> Bool {
  number = feedback.number
  written_at = facts.chapter(db, book_id, number)?.written_at else return false
  (every it in feedback.responses {
    facts.reaction(db, book_id, it.reader_id, number) is some(saved)
      and it.is_to_earlier_draft == (saved.at < written_at)
  })
    and every it in feedback.farewells {
      facts.quit(db, book_id, it.reader_id) is some(saved)
        and it.is_to_earlier_draft == (saved.at < written_at)
    }
}

fn feedback_on(db: State, author: Author, journeys: [Journey], number: Int) -> ChapterFeedback {
  claim if succeeds { result.number == number }
  claim if succeeds and facts.are_the_journeys(journeys, db, author.book_id) {
    is_as_saved(result, db, author.book_id)
  }

  claim if succeeds
      and facts.are_the_journeys(journeys, db, author.book_id)
      and db.books.row(author.book_id) == author.book {
    labels_old_drafts(result, db, author.book_id)
  }

  claim if succeeds and db.books.row(author.book_id) == author.book {
    result.is_too_late == (facts.twist(db, author.book_id) is some(twist) and twist <= number)
  }

  spec chapter_id = author.book.chapter_ids.get(number - 1)
  claim if chapter_id is some(id) and db.chapters.row((author.book_id, id)) is not none { succeeds }

  heading = chapters.heading(db, author, author.book.chapter_ids[number - 1])
  is_too_late =
    twists.chapter_number(db, author) is some(twist) and not journey.is_before_twist(number, twist)
  responses = journeys.filter_map(it => response_to(db, it, number, heading.written_at))
  farewells = journeys.filter_map(it => farewell_at(db, it, number, heading.written_at))
  prove if facts.are_the_journeys(journeys, db, author.book_id) {
    every it in journeys {
      it.answers.is_empty() == (facts.reaction(db, author.book_id, it.reader_id, 1) is none)
    }
  }

  proof readers_are_in_order(journeys, number, heading.written_at, db, author.book_id)
  ChapterFeedback { number, title: heading.title, is_too_late, responses, farewells }
}

// Each reader who reacted to the chapter, or gave up there, is listed once.
proof fn readers_are_in_order(
  journeys: [Journey],
  number: Int,
  written_at: Moment,
  db: State,
  book_id: Str,
) {
  spec ids = journeys.map(it => it.reader_id)
  spec are_true = every it in journeys { facts.is_true_journey(it, db, book_id) }
  claim if are_true {
    journeys.filter_map(it => response_to(db, it, number, written_at)).map(it => it.reader_id)
      == ids.filter(id => facts.reaction(db, book_id, id, number) is not none)
  }

  claim if are_true {
    journeys.filter_map(it => farewell_at(db, it, number, written_at)).map(it => it.reader_id)
      == ids.filter(id => facts.quit_at(db, book_id, id, number))
  }

  if journeys.size > 0 {
    readers_are_in_order(journeys[..journeys.size - 1], number, written_at, db, book_id)
  }
}

// `written_at` is when the chapter's text last changed.
fn response_to(db: State, reader: Journey, number: Int, written_at: Moment) -> Response? {
  answer = try reader.answers.get(number - 1)
  Response {
    reader_id: reader.reader_id,
    reader: account.name_of(db, reader.reader_id),
    is_returning: reader.is_returning,
    reaction: ShownReaction(answer.reaction),
    mark: answer.mark,
    is_to_earlier_draft: answer.reaction.at < written_at,
  }
}

fn farewell_at(db: State, reader: Journey, number: Int, written_at: Moment) -> Farewell? {
  if reader.progress.opened != number { return none }
  quit = try reader.quit
  Farewell {
    reader_id: reader.reader_id,
    reader: account.name_of(db, reader.reader_id),
    is_returning: reader.is_returning,
    quit: ShownQuit(quit),
    can_be_marked: note_status(reader.quit, not reader.answers.is_empty()) is :markable,
    is_right: reader.is_note_right,
    is_to_earlier_draft: quit.at < written_at,
  }
}

type NoteStatus = markable | no_note | no_reaction

// A marked parting note counts as a guess after its reader's last reaction, so it takes both.
fn note_status(quit: Quit?, has_any_reaction: Bool) -> NoteStatus {
  if quit?.comment.is_blank() != false { return :no_note }
  if has_any_reaction { :markable } else { :no_reaction }
}

pub data GuessId { reader_id: Text, number: Int }

// A guess never changes, so its id is enough to say what she was looking at.
export mutation set_mark(user: User, edit db: State, guess: GuessId, book_id: Text, mark: Mark?) {
  claim succeeds
    == old (facts.is_author(db, book_id, user.id)
      and facts.reaction(db, book_id, guess.reader_id, guess.number) is some(saved)
      and not saved.guess.is_blank())
  claim if succeeds {
    facts.mark(db, book_id, guess.reader_id, guess.number) == mark
  }

  claim db.marks.differs_only_at(old db.marks, (book_id, guess.reader_id, guess.number))
  claim facts.spares_other_rounds(old db, db, book_id)

  check_guess_exists(db, access.author(db, user, book_id), guess)
  key = (book_id, guess.reader_id, guess.number)
  if mark is some(chosen) {
    db.marks.put(key, Private(book_id, chosen))
  } else {
    db.marks.remove(key)
  }
}

// This takes the guesses that she was shown, so one that has only just come isn't marked unread.
// Any that she has marked meanwhile keep their marks.
export mutation mark_rest_wrong(user: User, edit db: State, book_id: Text, guesses: List<GuessId>) {
  // It makes no guess right, and takes away no mark.
  claim every key: (Text, Text, Int) {
    (was, now) = (old facts.mark(db, key.0, key.1, key.2), facts.mark(db, key.0, key.1, key.2))
    now == was or (was is none and now == :wrong)
  }

  claim identical(db.note_marks, old db.note_marks)
  claim facts.spares_other_rounds(old db, db, book_id)

  author = access.author(db, user, book_id)
  for guess in guesses {
    check_guess_exists(db, author, guess)
    key = (book_id, guess.reader_id, guess.number)
    if not db.marks.has(key) { db.marks.put(key, Private(book_id, Mark.wrong)) }
  }
}

fn check_guess_exists(db: State, author: Author, guess: GuessId) {
  if author.reaction(db, guess.reader_id, guess.number)?.guess.is_blank() != false {
    fail calls.not_found("There's no such guess to mark.")
  }
}

pub data NoteId { book_id: Text, reader_id: Text }

// Says whether the note that a reader left on giving up names the twist.
export mutation mark_note(user: User, edit db: State, note: NoteId, is_right: Bool) {
  claim succeeds
    == old (facts.is_author(db, note.book_id, user.id)
      and facts.has_note_to_mark(db, note.book_id, note.reader_id))
  claim if succeeds {
    facts.is_note_right(db, note.book_id, note.reader_id) == is_right
  }

  claim db.note_marks.differs_only_at(old db.note_marks, (note.book_id, note.reader_id))
  claim facts.spares_other_rounds(old db, db, note.book_id)

  // These say who gave up, where, why and in what words.
  claim identical(db.quits, old db.quits) and identical(db.readings, old db.readings)

  NoteId { book_id, reader_id } = note
  author = access.author(db, user, book_id)
  match note_status(author.quit(db, reader_id), author.reaction(db, reader_id, 1) is not none) {
    :markable => db.note_marks.put((book_id, reader_id), Private(book_id, is_right))
    :no_note => fail calls.not_found("There's no such note to mark.")
    :no_reaction =>
      fail calls.forbidden("They reacted to no chapter, so their note can't count as a guess.")
  }
}
