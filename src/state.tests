// These tests break each rule in `State.rules` on purpose. The mutations never do, so nothing else
// would notice if a rule were weakened or removed.

// Ann has written the book "b".
fn sample_state() -> State {
  var sample = State {}
  sample.books.insert("b", book_by("ann"))
  sample
}

fn book_by(author_id: Str) -> Book { Book { author_id, title: "Tides", blurb: "" } }

// Returns whether the rules let `user_id` make this edit to the sample.
fn is_allowed(user_id: Str, role: Int = 0, make_edit: fn(edit State)) -> Bool {
  before = sample_state()
  var after = copy before, tx = saved_state.fake_tx(user_id, Moment.epoch(), role)
  make_edit(edit after)
  saved_state.run_rules(before, after, edit tx)
  tx.broken_rule is none
}

test "only staff can set someone else's name" {
  expect is_allowed("ann", current => current.names.put("ann", "Ann"))
  expect not is_allowed("bo", current => current.names.put("ann", "Ann"))
  expect is_allowed("bo", Role.staff.rank(), current => current.names.put("ann", "Ann"))
}

test "only its author can change a book" {
  expect is_allowed("bo", db => db.books.put("new", book_by("bo")))
  expect not is_allowed("bo", db => db.books.put("new", book_by("ann")))
  expect not is_allowed(each("ann", "bo"), db => db.books.put("b", book_by("bo")))
  expect not is_allowed("bo", db => db.books.remove("b"))
}

test "only its author can change what's in a book" {
  user_id = each("ann", "bo")
  chapter = Chapter { title: "", text: "Rain.", word_count: 1, written_at: Moment.epoch() }
  may = user_id == "ann"
  expect may == is_allowed(user_id, db => db.chapters.put(("b", "1"), Private("b", chapter)))
  expect may == is_allowed(user_id, db => db.twists.put("b", Private("b", Twist {})))
  expect may == is_allowed(user_id, db => db.invitations.put("b", Private("b", "code")))
}

test "readers act only for themselves, and never on a book of their own" {
  reading = Reading { active_at: Moment.epoch() }
  expect is_allowed("di", db => db.readings.put(("b", "di"), reading))
  expect not is_allowed(each("ann", "bo"), db => db.readings.put(("b", "di"), reading))
  expect not is_allowed("ann", db => db.readings.put(("b", "ann"), reading))
}
