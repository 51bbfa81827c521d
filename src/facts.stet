// What the saved rows say, for claims to compare replies with. None of this is built, and it reads
// the tables by itself, so it can't share a mistake with the code that it checks.
import server/private_rows { Private }
import ./journey { Answer, Journey }
import ./progress { Progress }
import ./rows { Chapter, Mark, Quit, Reaction }
import ./state { State }

pub spec fn is_author(db: State, book_id: Str, user_id: Str) -> Bool {
  db.books.row(book_id)?.author_id == user_id
}

// Whether they've joined someone else's book, and haven't been removed from it.
pub spec fn is_reader(db: State, book_id: Str, user_id: Str) -> Bool {
  db.books.row(book_id) is some(book)
    and book.author_id != user_id
    and db.readings.row((book_id, user_id)) is not none
    and db.removals.row((book_id, user_id)) is none
}

// Everyone who has joined the book, once each, including those who've been removed.
pub spec fn readers(db: State, book_id: Str) -> [Text] {
  claim every id in result { db.readings.row((book_id, id)) is not none }
  claim every id: Text {
    if db.readings.row((book_id, id)) is not none { result.has(id) }
  }

  claim every i in 0..result.size {
    every j in 0..i { result[j] < result[i] }
  }

  db.readings.entries().filter(row => row.0.0 == book_id).map(row => row.0.1)
}

// How many chapters they've opened.
pub spec fn opened(db: State, book_id: Str, reader_id: Str) -> Size {
  db.readings.row((book_id, reader_id))?.opened else 0
}

pub spec fn progress_of(db: State, book_id: Str, reader_id: Str) -> Progress {
  number = opened(db, book_id, reader_id)
  Progress {
    opened: number,
    has_reacted: db.reactions.row((book_id, reader_id, number)) is not none,
    has_given_up: db.quits.row((book_id, reader_id)) is not none,
    is_removed: db.removals.row((book_id, reader_id)) is not none,
    has_moved_on: has_moved_on(db, book_id, reader_id),
  }
}

// The rounds of this book in which they've opened a chapter, in order, including deleted ones. It's
// empty if the book has only ever had one round.
pub spec fn rounds_begun(db: State, book_id: Str, reader_id: Str) -> [Text] {
  series_id = db.books.row(book_id)?.series_id else return []
  trail = db.trails.row((series_id, reader_id)) else return []
  trail.book_ids
}

// Whether the first round that they began is some other one.
pub spec fn is_returning(db: State, book_id: Str, reader_id: Str) -> Bool {
  begun = rounds_begun(db, book_id, reader_id)
  begun.size > 0 and begun[0] != book_id
}

pub spec fn fresh_readers(db: State, book_id: Str) -> [Text] {
  readers(db, book_id).filter(id => not is_returning(db, book_id, id))
}

// Whether they began another round after this one.
pub spec fn has_moved_on(db: State, book_id: Str, reader_id: Str) -> Bool {
  begun = rounds_begun(db, book_id, reader_id)
  any index, id in begun { id == book_id and index + 1 < begun.size }
}

// Whether these are two different rounds of one book.
pub spec fn is_other_round(db: State, book_id: Str, other_id: Str) -> Bool {
  other_id != book_id
    and db.books.row(book_id)?.series_id is some(series_id)
    and db.books.row(other_id)?.series_id == series_id
}

// Whether they've opened no chapter of another round of this book, even one that has been deleted.
pub spec fn has_read_no_other_round(db: State, book_id: Str, reader_id: Str) -> Bool {
  (every other_id: Text {
    if is_other_round(db, book_id, other_id) { opened(db, other_id, reader_id) == 0 }
  }) and every id in rounds_begun(db, book_id, reader_id) { id == book_id }
}

// Whether every book and round but this one has the same chapters and results in `after`.
pub spec fn spares_other_rounds(before: State, after: State, book_id: Str) -> Bool {
  every id: Text {
    if id != book_id and before.books.row(id) is not none { is_same_round(before, after, id) }
  }
}

// This compares all that a round's chapters and results are worked out from.
spec fn is_same_round(a: State, b: State, id: Str) -> Bool {
  a.books.row(id)?.chapter_ids == b.books.row(id)?.chapter_ids
    and a.books.row(id)?.is_complete == b.books.row(id)?.is_complete
    and identical(a.twists.row(id), b.twists.row(id))
    and (every chapter_id: Text {
      identical(a.chapters.row((id, chapter_id)), b.chapters.row((id, chapter_id)))
    })
    and (every reader_id: Text {
      identical(a.readings.row((id, reader_id)), b.readings.row((id, reader_id)))
        and identical(a.quits.row((id, reader_id)), b.quits.row((id, reader_id)))
        and identical(a.removals.row((id, reader_id)), b.removals.row((id, reader_id)))
        and identical(a.note_marks.row((id, reader_id)), b.note_marks.row((id, reader_id)))
        and is_returning(a, id, reader_id) == is_returning(b, id, reader_id)
        and has_moved_on(a, id, reader_id) == has_moved_on(b, id, reader_id)
    })
    and every key: (Text, Text, Int) {
      if key.0 == id {
        identical(a.reactions.row(key), b.reactions.row(key))
          and identical(a.marks.row(key), b.marks.row(key))
      }
    }
}

pub spec fn chapter_count(db: State, book_id: Str) -> Int {
  db.books.row(book_id)?.chapter_ids.size else 0
}

// Whether this is the last chapter of a book that's marked as complete.
pub spec fn is_ending(db: State, book_id: Str, number: Int) -> Bool {
  db.books.row(book_id) is some(book) and book.is_complete and number == book.chapter_ids.size
}

pub spec fn chapter(db: State, book_id: Str, number: Int) -> Chapter? {
  book = try db.books.row(book_id)
  if not (1 <= number <= book.chapter_ids.size) { return none }
  chapter_by_id(db, book_id, book.chapter_ids[number - 1])
}

pub spec fn chapter_by_id(db: State, book_id: Str, chapter_id: Str) -> Chapter? {
  inside(db.chapters.row((book_id, chapter_id)))
}

pub spec fn reaction(db: State, book_id: Str, reader_id: Str, number: Int) -> Reaction? {
  inside(db.reactions.row((book_id, reader_id, number)))
}

pub spec fn mark(db: State, book_id: Str, reader_id: Str, number: Int) -> Mark? {
  inside(db.marks.row((book_id, reader_id, number)))
}

pub spec fn quit(db: State, book_id: Str, reader_id: Str) -> Quit? {
  inside(db.quits.row((book_id, reader_id)))
}

// Whether they gave up with a note that isn't blank, having reacted to a chapter. Reactions are to
// a book's first chapters, so that includes chapter 1.
pub spec fn has_note_to_mark(db: State, book_id: Str, reader_id: Str) -> Bool {
  quit(db, book_id, reader_id) is some(saved)
    and not saved.comment.is_blank()
    and reaction(db, book_id, reader_id, 1) is not none
}

pub spec fn is_note_right(db: State, book_id: Str, reader_id: Str) -> Bool {
  inside(db.note_marks.row((book_id, reader_id))) == true
}

pub spec fn invitation_code(db: State, book_id: Str) -> Text? {
  inside(db.invitations.row(book_id))
}

// The number of the chapter that the author says reveals the twist.
pub spec fn twist(db: State, book_id: Str) -> Int? {
  (book, chapter_id) = (try db.books.row(book_id), try inside(db.twists.row(book_id))?.chapter_id)
  (try book.chapter_ids.find_where(id => id == chapter_id)) + 1
}

// Whether they said that they were giving up, with this as the last chapter that they'd opened.
pub spec fn quit_at(db: State, book_id: Str, reader_id: Str, number: Int) -> Bool {
  db.quits.row((book_id, reader_id)) is not none and opened(db, book_id, reader_id) == number
}

// Whether the author marked as right their guess after this chapter, or a parting note that counts
// as one. That takes a note from before they opened the twist's chapter.
pub spec fn guessed_after(db: State, book_id: Str, reader_id: Str, number: Int) -> Bool {
  is_last_reaction = reaction(db, book_id, reader_id, number) is not none and every other: Int {
    if reaction(db, book_id, reader_id, other) is not none { other <= number }
  }

  is_in_time = twist(db, book_id) is some(revealed) and opened(db, book_id, reader_id) < revealed
  mark(db, book_id, reader_id, number) == :right
    or (is_note_right(db, book_id, reader_id) and is_last_reaction and is_in_time)
}

// Whether they did so after this chapter, or after an earlier one.
pub spec fn guessed_by(db: State, book_id: Str, reader_id: Str, number: Int) -> Bool {
  any earlier: Int {
    earlier <= number and guessed_after(db, book_id, reader_id, earlier)
  }
}

// Whether there's one journey for each of the book's readers, and each is as it's saved.
pub spec fn are_the_journeys(journeys: [Journey], db: State, book_id: Str) -> Bool {
  journeys.map(it => it.reader_id) == readers(db, book_id)
    and every it in journeys { is_true_journey(it, db, book_id) }
}

// The same for just its fresh readers.
pub spec fn are_the_fresh_journeys(journeys: [Journey], db: State, book_id: Str) -> Bool {
  journeys.map(it => it.reader_id) == fresh_readers(db, book_id)
    and every it in journeys { is_true_journey(it, db, book_id) }
}

pub spec fn is_true_journey(journey: Journey, db: State, book_id: Str) -> Bool {
  journey.progress == progress_of(db, book_id, journey.reader_id)
    and journey.is_returning == is_returning(db, book_id, journey.reader_id)
    and journey.quit == quit(db, book_id, journey.reader_id)
    and journey.is_note_right == is_note_right(db, book_id, journey.reader_id)
    and are_answers_of(journey.answers, db, book_id, journey.reader_id)
}

// Whether `answers[i]` is the reader's reaction to chapter i + 1, with its mark, and that's all.
pub spec fn are_answers_of(answers: [Answer], db: State, book_id: Str, reader_id: Str) -> Bool {
  (every index, answer in answers {
    reaction(db, book_id, reader_id, index + 1) == answer.reaction
      and mark(db, book_id, reader_id, index + 1) == answer.mark
  })
    and every number: Int {
      if reaction(db, book_id, reader_id, number) is not none { 1 <= number <= answers.size }
    }
}

spec fn inside<T>(row: Private<T>?) -> T? {
  stored = try row
  stored.read(private_rows.read_as(stored.owner))
}
