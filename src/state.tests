// These tests break each rule in `State.rules` on purpose. The mutations never do, so nothing else
// would notice if a rule were weakened or removed.

const chapter = Chapter { title: "", text: "Rain.", word_count: 1, written_at: Moment.epoch() }

// Ann's book "b" has four chapters. Bo has reacted to the first, and Cy has also opened the second.
// Quinn gave up during the first, and Rae after reacting to it. Ann has removed Mal.
fn sample_state() -> State {
  var sample = State {}
  set_chapters(edit sample, ["1", "2", "3", "4"])
  for id in ["1", "2", "3", "4"] { sample.chapters.put(("b", id), Private("b", chapter)) }
  for reader_id in ["bo", "cy", "rae"] { react(edit sample, reader_id, 1) }
  for (reader_id, opened) in [("bo", 1), ("cy", 2), ("quinn", 1), ("rae", 1)] {
    open(edit sample, reader_id, opened)
  }

  for reader_id in ["quinn", "rae"] { give_up(edit sample, reader_id) }
  sample.removals.put(("b", "mal"), Moment.epoch())
  sample
}

pub fn empty_state() -> State { State {} }

fn set_chapters(edit db: State, chapter_ids: List<Text>) {
  db.books.put("b", Book { ..book_by("ann"), chapter_ids })
}

fn open(edit db: State, reader_id: Str, opened: Size) {
  db.readings.put(("b", reader_id), Reading { opened, active_at: Moment.epoch() })
}

fn react(edit db: State, reader_id: Str, number: Int, guess: rows.Note = "Rain") {
  reaction = Reaction { interest: 3, guess, comment: "", at: Moment.epoch() }
  db.reactions.put(("b", reader_id, number), Private("b", reaction))
}

fn give_up(edit db: State, reader_id: Str, comment: rows.Note = "") {
  db.quits.put(("b", reader_id), Private("b", Quit { reason: :other, comment, at: Moment.epoch() }))
}

fn mark_note(edit db: State, reader_id: Str, owner: Str = "b") {
  db.note_marks.put(("b", reader_id), Private(owner, true))
}

fn delete_book(edit db: State) {
  db.books.remove("b")
  _ = db.chapters.remove_range(:all)
  _ = db.readings.remove_range(:all)
  _ = db.reactions.remove_range(:all)
  _ = db.quits.remove_range(:all)
  _ = db.removals.remove_range(:all)
}

fn book_by(author_id: Str) -> Book { Book { author_id, title: "Tides", blurb: "" } }

// Returns whether the rules let `user_id` make this edit to the sample.
fn is_allowed(user_id: Str, role: Int = 0, make_edit: fn(edit State)) -> Bool {
  is_allowed_from(sample_state(), user_id, role, make_edit)
}

fn is_allowed_from(before: State, user_id: Str, role: Int = 0, make_edit: fn(edit State)) -> Bool {
  var after = copy before, tx = saved_state.fake_tx(user_id, Moment.epoch(), role)
  make_edit(edit after)
  saved_state.run_rules(before, after, edit tx)
  tx.broken_rule is none
}

test "only staff can set someone else's name" {
  expect is_allowed("ann", current => current.names.put("ann", "Ann"))
  expect not is_allowed("bo", current => current.names.put("ann", "Ann"))
  expect is_allowed("bo", Role.staff.rank(), current => current.names.put("ann", "Ann"))
}

test "only its author can change a book" {
  expect is_allowed("bo", db => db.books.put("new", book_by("bo")))
  expect not is_allowed("bo", db => db.books.put("new", book_by("ann")))
  expect not is_allowed(each("ann", "bo"), db => db.books.put("b", book_by("bo")))
  expect not is_allowed("bo", db => delete_book(edit db))
}

test "only its author can change what's in a book" {
  user_id = each("ann", "bo")
  may = user_id == "ann"
  expect may == is_allowed(user_id, db => db.chapters.put(("b", "5"), Private("b", chapter)))
  expect may == is_allowed(user_id, db => db.twists.put("b", Private("b", Twist {})))
  expect may == is_allowed(user_id, db => db.invitations.put("b", Private("b", "code")))
  expect may == is_allowed(user_id, db => db.marks.put(("b", "bo", 1), Private("b", Mark.right)))
  expect may == is_allowed(user_id, db => mark_note(edit db, "rae"))
  expect may == is_allowed(user_id, db => db.removals.remove(("b", "mal")))
}

test "readers act only for themselves, and not on their own book or one that they're removed from" {
  user_id = each("ann", "bo", "cy")
  expect (user_id == "bo") == is_allowed(user_id, db => open(edit db, "bo", 2))
  expect (user_id == "cy") == is_allowed(user_id, db => react(edit db, "cy", 2))
  expect (user_id == "cy") == is_allowed(user_id, db => give_up(edit db, "cy"))
  expect not is_allowed("ann", db => open(edit db, "ann", 0))
  expect not is_allowed("mal", db => open(edit db, "mal", 1))
}

test "a chapter is only opened after a reaction to the one before it" {
  expect is_allowed("di", db => open(edit db, "di", each(0, 1)))
  expect not is_allowed("di", db => open(edit db, "di", 2))
  expect not is_allowed("bo", db => open(edit db, "bo", each(0, 3)))
  expect not is_allowed("cy", db => open(edit db, "cy", each(1, 3)))
  expect not is_allowed("cy", db => db.readings.remove(("b", "cy")))
}

test "a reaction is to the last chapter that its reader opened" {
  expect not is_allowed("bo", db => react(edit db, "bo", each(0, 2)))
  expect not is_allowed("di", db => react(edit db, "di", 1))
}

test "a reaction is never edited" {
  expect not is_allowed(each("ann", "bo"), db => react(edit db, "bo", 1, "Hindsight"))
  expect not is_allowed(each("ann", "bo"), db => db.reactions.remove(("b", "bo", 1)))
}

test "giving up is final" {
  expect not is_allowed("rae", db => open(edit db, "rae", 2))
  expect not is_allowed("quinn", db => react(edit db, "quinn", 1))
  expect not is_allowed("quinn", db => give_up(edit db, "quinn", "On second thought"))
  expect not is_allowed(each("ann", "quinn"), db => db.quits.remove(("b", "quinn")))
}

test "a reader only gives up after starting" {
  var joined = sample_state()
  open(edit joined, "di", 0)
  expect not is_allowed("di", db => give_up(edit db, "di"))
  expect not is_allowed_from(joined, "di", db => give_up(edit db, "di"))
  expect not is_allowed_from(joined, "di", db => {
    open(edit db, "di", 1)
    give_up(edit db, "di")
  })
}

test "a reader who's caught up may give up, but not one who has finished" {
  is_complete = each(false, true)
  var at_end = sample_state()
  at_end.books.put("b", Book { ..book_by("ann"), chapter_ids: ["1", "2"], is_complete })
  expect is_allowed_from(at_end, "cy", db => give_up(edit db, "cy"))
  expect is_complete != is_allowed_from(at_end, "cy", db => {
    react(edit db, "cy", 2)
    give_up(edit db, "cy")
  })

  react(edit at_end, "cy", 2)
  expect is_complete != is_allowed_from(at_end, "cy", db => give_up(edit db, "cy"))
}

test "a chapter that has been opened keeps its place" {
  expect is_allowed("ann", db => set_chapters(edit db, ["1", "2", "4"]))
  expect not is_allowed("ann", db => set_chapters(edit db, ["1", "3", "2", "4"]))
  expect not is_allowed("ann", db => set_chapters(edit db, ["1"]))
}

test "nothing is left of a deleted book" {
  expect is_allowed("ann", db => delete_book(edit db))
  expect not is_allowed("ann", db => db.books.remove("b"))

  var marked = sample_state()
  mark_note(edit marked, "rae")
  expect not is_allowed_from(marked, "ann", db => delete_book(edit db))
}

test "nobody adds a book past their 50th, and one who already has more may keep them" {
  count = each(49, 50, 51)
  var shelved = sample_state()
  for i in 0..count { shelved.books.put("{i}", book_by("bo")) }
  expect (count < 50) == is_allowed_from(shelved, "bo", db => db.books.put("new", book_by("bo")))
  expect is_allowed_from(shelved, "bo", db => db.books.remove("0"))
  expect is_allowed_from(shelved, "bo", db => open(edit db, "bo", 2))
}

test "nobody's text grows past 20,000,000 characters, and one who already has more may keep it" {
  // Ann's four chapters have 20 characters, so this leaves her room for 1, for none or for less.
  room = each(1, 0, -2)
  var full = sample_state()
  full.books.put("long", book_by("ann"))
  for i in 0..99 { set_text(edit full, "long", "{i}", "a".repeat(200_000)) }
  set_text(edit full, "long", "99", "a".repeat(200_000 - 20 - room))

  expect (room == 1) == is_allowed_from(full, "ann", db => set_text(edit db, "b", "1", "Rains."))
  expect (room == 1) == is_allowed_from(full, "ann", db => set_text(edit db, "b", "5", "é"))
  for text in ["Snow.", "Sun."] {
    expect is_allowed_from(full, "ann", db => set_text(edit db, "b", "1", text))
  }
}

fn set_text(edit db: State, book_id: Str, chapter_id: Str, text: rows.Prose) {
  db.chapters.put((book_id, chapter_id), Private(book_id, Chapter { ..chapter, text }))
}

// ## Rounds

// The sample's book is round 1 of the series "s", and "b3" is round 3. Round 2 has been deleted.
// Cy has moved on to round 3.
fn sample_series() -> State {
  var sample = sample_state()
  _ = sample.books.update("b", book => { book.series_id = "s" })
  add_round(edit sample, "b3", 3)
  for reader_id in ["bo", "quinn", "rae"] { set_trail(edit sample, reader_id, ["b"]) }
  begin_round_3(edit sample, "cy", ["b", "b3"])
  sample
}

fn set_trail(edit db: State, reader_id: Str, book_ids: List<Text>) {
  db.trails.put(("s", reader_id), Trail { book_ids })
}

fn begin_round_3(edit db: State, reader_id: Str, trail: List<Text>) {
  db.readings.put(("b3", reader_id), Reading { opened: 1, active_at: Moment.epoch() })
  set_trail(edit db, reader_id, trail)
}

fn add_round(edit db: State, book_id: Str, round: Int, author_id: Str = "ann") {
  db.series.put("s", Series { author_id, last_round: round })
  db.books.put(book_id, Book { ..book_by(author_id), chapter_ids: ["1"], round, series_id: "s" })
  db.chapters.put((book_id, "1"), Private(book_id, chapter))
}

fn is_allowed_in_series(user_id: Str, make_edit: fn(edit State)) -> Bool {
  is_allowed_from(sample_series(), user_id, make_edit)
}

test "only its author adds a round to a book" {
  user_id = each("ann", "bo")
  expect (user_id == "ann")
    == is_allowed_in_series(user_id, db => add_round(edit db, "b4", 4, user_id))
}

test "a round keeps its number, which is never used again" {
  expect not is_allowed_in_series("ann", db => add_round(edit db, "new", each(2, 3)))
  expect not is_allowed_in_series("ann", db => add_round(edit db, "b3", 4))
  expect not is_allowed_in_series("ann", db => db.books.put("new", Book {
    ..book_by("ann"),
    round: 2,
  }))

  expect not is_allowed_in_series("ann", db => {
    _ = db.books.update("b", book => { book.series_id = none })
  })

  expect not is_allowed_in_series("ann", db => db.series.put("s", Series {
    author_id: "ann",
    last_round: 2,
  }))

  expect not is_allowed_in_series("ann", db => db.series.remove("s"))
}

test "the rounds that a reader has begun are remembered, in order" {
  expect is_allowed_in_series("bo", db => begin_round_3(edit db, "bo", ["b", "b3"]))
  expect not is_allowed_in_series("bo", db => begin_round_3(edit db, "bo", ["b3"]))
  expect not is_allowed_in_series("bo", db => begin_round_3(edit db, "bo", ["b3", "b"]))
  expect not is_allowed_in_series(each("ann", "bo"), db => set_trail(edit db, "bo", ["b", "b3"]))
  expect not is_allowed_in_series("cy", db => set_trail(edit db, "cy", ["b", "b3", "b"]))
  expect not is_allowed_in_series(each("ann", "cy"), db => db.trails.remove(("s", "cy")))
}

test "moving on is final" {
  expect not is_allowed_in_series("cy", db => react(edit db, "cy", 2))
  expect not is_allowed_in_series("cy", db => give_up(edit db, "cy"))
  var db = sample_series()
  expect is_allowed_from(db, "bo", it => open(edit it, "bo", 2))
  begin_round_3(edit db, "bo", ["b", "b3"])
  expect not is_allowed_from(db, "bo", it => open(edit it, "bo", 2))
}

test "a series and its trails go with its last round" {
  (is_series_removed, are_trails_removed) = (each(true, false), each(true, false))
  expect (is_series_removed and are_trails_removed) == is_allowed_in_series("ann", db => {
    delete_book(edit db)
    db.books.remove("b3")
    if is_series_removed { db.series.remove("s") }
    if are_trails_removed { _ = db.trails.remove_range(:all) }
  })
}

// ## Invariants

// Returns whether the sample's rows still agree with one another after this edit.
fn agree_after(make_edit: fn(edit State)) -> Bool {
  var db = sample_state()
  make_edit(edit db)
  invariants.are_met(db)
}

test "a book's order names each of its chapters once" {
  expect agree_after(db => set_chapters(edit db, ["4", "3", "2", "1"]))
  expect not agree_after(db => set_chapters(edit db, ["1", "2", "5"]))
  expect not agree_after(db => set_chapters(edit db, ["1", "2", "1"]))
  expect not agree_after(db => db.chapters.remove(("b", "4")))
}

test "a round's series has its author and its number" {
  var db = sample_series()
  (author_id, last_round) = (each("ann", "bo"), each(2, 3))
  db.series.put("s", Series { author_id, last_round })
  expect invariants.are_met(db) == (author_id == "ann" and last_round == 3)
  db.series.remove("s")
  expect not invariants.are_met(db)
}

test "a trail has each round that its reader has begun, and belongs to a series" {
  var db = sample_series()
  set_trail(edit db, "cy", ["b"])
  expect not invariants.are_met(db)
  expect not agree_after(it => set_trail(edit it, "cy", ["b"]))
}

test "a reader's place is in someone else's book" {
  expect not agree_after(db => set_chapters(edit db, ["1"]))
  expect not agree_after(db => open(edit db, "ann", 0))
  expect not agree_after(db => db.readings.put(("gone", "bo"), Reading {
    active_at: Moment.epoch(),
  }))
}

test "a reader's reactions are to their first chapters, with none skipped" {
  expect agree_after(db => react(edit db, "cy", 2))
  expect not agree_after(db => react(edit db, "bo", each(0, 2)))
  expect not agree_after(db => react(edit db, "di", 1))
  expect not agree_after(db => open(edit db, "cy", 3))
  expect not agree_after(db => {
    react(edit db, "cy", 2)
    db.reactions.remove(("b", "cy", 1))
    open(edit db, "cy", 3)
  })
}

test "a quit is at a chapter, and a mark is on a reaction" {
  expect not agree_after(db => give_up(edit db, "di"))
  expect not agree_after(db => open(edit db, "quinn", 0))
  number = each(1, 2)
  expect (number == 1)
    == agree_after(db => db.marks.put(("b", "cy", number), Private("b", Mark.right)))
}

test "a note is only marked for a reader who reacted and gave up" {
  reader_id = each("rae", "quinn", "bo", "di")
  expect (reader_id == "rae") == agree_after(db => mark_note(edit db, reader_id))
}

test "a private row's owner is its book" {
  owner = each("b", "other")
  (reaction, quit) = (
    Reaction { interest: 3, guess: "", comment: "", at: Moment.epoch() },
    Quit { reason: :other, comment: "", at: Moment.epoch() },
  )
  may = owner == "b"
  expect may == agree_after(db => db.twists.put("b", Private(owner, Twist {})))
  expect may == agree_after(db => db.invitations.put("b", Private(owner, "code")))
  expect may == agree_after(db => db.chapters.put(("b", "1"), Private(owner, chapter)))
  expect may == agree_after(db => db.quits.put(("b", "bo"), Private(owner, quit)))
  expect may == agree_after(db => db.reactions.put(("b", "bo", 1), Private(owner, reaction)))
  expect may == agree_after(db => db.marks.put(("b", "bo", 1), Private(owner, Mark.right)))
  expect may == agree_after(db => mark_note(edit db, "rae", owner))
}

test "the rows are tested when they follow an empty State, as they do at a start" {
  expect is_allowed_from(State {}, "ann", db => set_chapters(edit db, []))
  expect not is_allowed_from(State {}, "ann", db => set_chapters(edit db, ["1"]))
}
