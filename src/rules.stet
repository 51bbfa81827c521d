// The rules that every change has to follow. `State.rules` calls each with the State as it was
// before the change and after it, and with the id of the user who made it.
import ./allowance { books_used, characters_used, max_books, max_characters }
import ./rows { Book }
import ./state { State }

pub fn only_authors_change_books(before: State, after: State, user_id: Str) -> Bool {
  after.books.all_old_rows(before.books, book => book.author_id == user_id)
    and after.books.all_new_values(before.books, book => book.author_id, id => id == user_id)
}

pub fn only_authors_change_series(before: State, after: State, user_id: Str) -> Bool {
  after.series.all_changes(before.series, (_, was, now) => {
    (was is none or was?.author_id == user_id) and (now is none or now?.author_id == user_id)
  })
}

// A new round comes with its chapters and its twist.
pub fn only_authors_change_contents(before: State, after: State, user_id: Str) -> Bool {
  after.chapters.all_changes(
    before.chapters,
    (key, _, _) => is_or_becomes_author(before, after, key.0, user_id),
  )
    and after.marks.all_changes(before.marks, (key, _, _) => is_author(before, key.0, user_id))
    and after.note_marks.all_changes(
      before.note_marks,
      (key, _, _) => is_author(before, key.0, user_id),
    )
    and after.removals.all_changes(
      before.removals,
      (key, _, _) => is_author(before, key.0, user_id),
    )
    and after.twists.all_changes(
      before.twists,
      (id, _, _) => is_or_becomes_author(before, after, id, user_id),
    )
    and after.invitations.all_changes(
      before.invitations,
      (id, _, _) => is_author(before, id, user_id),
    )
}

// This is about the rows that are added or edited. The rules below say when one may be removed.
pub fn readers_act_for_themselves(before: State, after: State, user_id: Str) -> Bool {
  after.readings.all_changes(
    before.readings,
    (key, _, now) => now is none or may_read(before, key, user_id),
  )
    and after.quits.all_changes(
      before.quits,
      (key, _, now) => now is none or may_read(before, key, user_id),
    )
    and after.reactions.all_changes(
      before.reactions,
      (key, _, now) => now is none or may_read(before, (key.0, key.1), user_id),
    )
}

// This also stops a reader's place from going back, or being forgotten.
pub fn chapters_open_in_order(before: State, after: State) -> Bool {
  after.readings.all_changes(before.readings, (key, old_reading, new_reading) => {
    (book_id, reader_id) = key
    was = old_reading?.opened else 0
    now = new_reading?.opened else return is_deleted(after, book_id)
    now == was
      or (now == was + 1
        and (was == 0 or before.reactions.has((book_id, reader_id, was)))
        and after.books.get(book_id) is some(book)
        and now <= book.chapter_ids.size)
  })
}

// So a guess that's saved under one chapter was made before any later one was opened.
pub fn reactions_are_first_impressions(before: State, after: State) -> Bool {
  after.reactions.all_changes(before.reactions, (key, _, reaction) => {
    (book_id, reader_id, number) = key
    reaction is none
      or (number >= 1 and before.readings.get((book_id, reader_id))?.opened == number)
  })
}

pub fn reactions_are_final(before: State, after: State) -> Bool {
  after.reactions.all_changes(before.reactions, (key, was, now) => {
    was is none or (now is none and is_deleted(after, key.0))
  })
}

pub fn giving_up_is_final(before: State, after: State) -> Bool {
  is_kept = after.quits.all_changes(before.quits, (key, was, now) => {
    was is none or (now is none and is_deleted(after, key.0))
  })

  opens_no_more = after.readings.all_changes(before.readings, (key, was, now) => {
    not before.quits.has(key) or (now?.opened else 0) <= (was?.opened else 0)
  })

  reacts_no_more = after.reactions.all_changes(before.reactions, (key, _, now) => {
    not before.quits.has((key.0, key.1)) or now is none
  })

  is_kept and opens_no_more and reacts_no_more
}

// This looks at both ends of the change, so nobody can start or finish in the one that quits.
pub fn quits_come_partway(before: State, after: State) -> Bool {
  after.quits.all_changes(before.quits, (key, _, now) => {
    now is none or (is_partway(before, key) and is_partway(after, key))
  })
}

fn is_partway(db: State, key: (Text, Text)) -> Bool {
  (book_id, reader_id) = key
  (some(book), some(reading)) = (db.books.get(book_id), db.readings.get(key)) else return false
  has_finished = book.is_complete
    and reading.opened >= book.chapter_ids.size
    and db.reactions.has((book_id, reader_id, reading.opened))
  reading.opened >= 1 and not has_finished
}

// A trail only grows, by the round whose first chapter its reader opens. When a second round is
// started, those who had begun the first are given theirs.
pub fn trails_follow_their_readers(before: State, after: State, user_id: Str) -> Bool {
  after.trails.all_changes(before.trails, (key, old_trail, new_trail) => {
    (series_id, reader_id) = key
    now = new_trail?.book_ids else return not after.series.has(series_id)
    was = old_trail?.book_ids else List<Text>()
    book_id = now.last() else return false
    is_opening = reader_id == user_id and not has_begun(before, book_id, reader_id)
    now[..now.size - 1] == was
      and after.books.get(book_id)?.series_id == series_id
      and has_begun(after, book_id, reader_id)
      and (is_opening or not before.series.has(series_id))
  })
}

fn has_begun(db: State, book_id: Str, reader_id: Str) -> Bool {
  db.readings.get((book_id, reader_id)) is some(reading) and reading.opened >= 1
}

// With the rule above, which lets nobody go back to a round, this lasts for good.
pub fn moving_on_is_final(before: State, after: State) -> Bool {
  opens_no_more = after.readings.all_changes(before.readings, (key, was, now) => {
    (now?.opened else 0) <= (was?.opened else 0) or not has_moved_on(before, key.0, key.1)
  })

  reacts_no_more = after.reactions.all_changes(before.reactions, (key, _, now) => {
    now is none or not has_moved_on(before, key.0, key.1)
  })

  never_quits = after.quits.all_changes(before.quits, (key, _, now) => {
    now is none or not has_moved_on(before, key.0, key.1)
  })

  opens_no_more and reacts_no_more and never_quits
}

fn has_moved_on(db: State, book_id: Str, reader_id: Str) -> Bool {
  db.books.get(book_id) is some(book) and db.trail(book, reader_id).has_left(book_id)
}

pub fn round_numbers_are_never_reused(before: State, after: State) -> Bool {
  are_numbered = after.books.all_changes(before.books, (_, old_book, new_book) => {
    now = new_book else return true
    was = old_book else return has_next_number(before, after, now)
    begins_series =
      was.series_id is none and now.series_id is some(id) and not before.series.has(id)
    now.round == was.round and (now.series_id == was.series_id or begins_series)
  })

  is_remembered = after.series.all_changes(before.series, (id, old_series, new_series) => {
    now = new_series else return after.rounds_in(id) == 0
    now.last_round >= (old_series?.last_round else 1)
  })

  are_numbered and is_remembered
}

fn has_next_number(before: State, after: State, book: Book) -> Bool {
  id = book.series_id else return book.round == 1
  book.round > (before.series.get(id)?.last_round else 1)
    and after.series.get(id)?.last_round == book.round
}

// What its rounds share goes with the last of them.
pub fn deleted_books_leave_nothing(before: State, after: State) -> Bool {
  after.books.all_changes(before.books, (id, was, now) => {
    if now is not none { return true }
    series_id = was?.series_id else return has_no_rows(after, id)
    has_no_rows(after, id) and (after.rounds_in(series_id) > 0 or has_no_series(after, series_id))
  })
}

fn has_no_series(db: State, series_id: Str) -> Bool {
  not db.series.has(series_id) and db.trails.count_under(series_id) == 0
}

fn has_no_rows(db: State, book_id: Str) -> Bool {
  // A new table won't compile until it's listed here.
  State {
    names: _,
    series: _,
    trails: _,
    books: _,
    twists,
    invitations,
    chapters,
    readings,
    quits,
    removals,
    note_marks,
    reactions,
    marks,
  } = db

  not twists.has(book_id)
    and not invitations.has(book_id)
    and chapters.count_under(book_id) == 0
    and readings.count_under(book_id) == 0
    and quits.count_under(book_id) == 0
    and removals.count_under(book_id) == 0
    and note_marks.count_under(book_id) == 0
    and reactions.count_under(book_id) == 0
    and marks.count_under(book_id) == 0
}

// Reactions are saved by chapter number, so this keeps each with the chapter that it was about.
pub fn opened_chapters_keep_their_place(before: State, after: State) -> Bool {
  after.books.all_changes(before.books, (id, old_book, new_book) => {
    (some(was), some(now)) = (old_book, new_book) else return true
    begin_alike(was.chapter_ids, now.chapter_ids, before.furthest_opened(id))
  })
}

// Whether `now` still has the first `count` of the chapters in `was`.
fn begin_alike(was: [Text], now: [Text], count: Size) -> Bool {
  kept = min(count, was.size)
  now.size >= kept and now[..kept] == was[..kept]
}

// Only its author changes a book, so no other account's figures can rise. One that saved too much
// before there was an allowance may stay over it.
pub fn allowances_are_kept(before: State, after: State, user_id: Str) -> Bool {
  saves_no_text = after.chapters.all_changes(before.chapters, (_, _, now) => now is none)
  books_used(after, user_id) <= max(max_books, books_used(before, user_id))
    and (saves_no_text
      or characters_used(after, user_id) <= max(max_characters, characters_used(before, user_id)))
}

fn may_read(db: State, key: (Text, Text), user_id: Str) -> Bool {
  (book_id, reader_id) = key
  reader_id == user_id
    and db.books.has(book_id)
    and not is_author(db, book_id, user_id)
    and not db.removals.has(key)
}

fn is_author(db: State, book_id: Str, user_id: Str) -> Bool {
  db.books.get(book_id)?.author_id == user_id
}

fn is_or_becomes_author(before: State, after: State, book_id: Str, user_id: Str) -> Bool {
  is_author(before, book_id, user_id)
    or (not before.books.has(book_id) and is_author(after, book_id, user_id))
}

fn is_deleted(db: State, book_id: Str) -> Bool { not db.books.has(book_id) }
