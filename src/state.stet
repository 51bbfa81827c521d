// What the server saves, and the rules that it follows. Rows are held in memory, and each change is
// synced to a log on disk before the reply is sent.
import server/members
import server/private_rows { Private }
import server/saved_state
import server/store
import ./invariants
import ./roles { Role }
import ./rows {
  Book, BookIndexes, Chapter, ChapterIndexes, Mark, Quit, Reaction, Reading, ReadingIndexes, Series,
  Trail, Twist,
}
import ./rules

// A form shows the message that follows each `where`.
pub type UserName = Text
  where not it.is_blank() and it.char_count() <= 100, "Enter a name of up to 100 characters."

// Each Private row's owner is its book's id, and only access.stet can look inside one.
pub type State {
  // By user id. Show these to others, and not email addresses.
  pub names: store.Table<Text, UserName> = store.Table(),

  // By series id.
  pub series: store.Table<Text, Series> = store.Table(),

  // By series id and reader id.
  pub trails: store.Table<(Text, Text), Trail> = store.Table(),

  // By book id.
  pub books: store.Table<Text, Book, store.InMemory, BookIndexes> = store.Table(),
  pub twists: store.Table<Text, Private<Twist>> = store.Table(),
  pub invitations: store.Table<Text, Private<Text>> = store.Table(),  // the code in its link

  // By book id and chapter id.
  pub chapters: store.Table<(Text, Text), Private<Chapter>, store.InMemory, ChapterIndexes> =
    store.Table(),

  // By book id and reader id.
  pub readings: store.Table<(Text, Text), Reading, store.InMemory, ReadingIndexes> = store.Table(),
  pub readonly quits: store.Table<(Text, Text), Private<Quit>> = store.Table(),  // see `add_quit`
  pub removals: store.Table<(Text, Text), Moment> = store.Table(),  // when the author shut them out

  // By book id and reader id. It's true if the author says that their parting note names the twist.
  pub note_marks: store.Table<(Text, Text), Private<Bool>> = store.Table(),

  // By book id, reader id and chapter number.
  pub reactions: store.Table<(Text, Text, Int), Private<Reaction>> = store.Table(),
  pub marks: store.Table<(Text, Text, Int), Private<Mark>> = store.Table(),
}

pub State is store.Tables

pub const database = saved_state.Database<State>.new()

// Users sign in with an email address that they've shown is theirs. Their session is in a cookie.
pub const store_options: saved_state.Options = saved_state.Options {
  members: members.Options {
    token_transport: :cookie,
    names: :confirmed_emails,
    // So that an admin who leaves can be removed by another. Any admin can then demote or disable
    // the rest, so say that in your README.
    top_role: Role.admin.rank(),
  },
}

pub State is saved_state.Stored {
  keeps_members = true
  keeps_jobs = true
  staff_role = Role.staff.rank()  // The lowest rank for an export that takes `Staff`.

  // This runs after every change, whichever mutation, job or sign-up made it. If a rule is broken,
  // nothing is saved. Each `proved require` has `stet prove` show that no mutation breaks one, and
  // names that rule's function in rules.stet.
  fn rules(before: State, after: State, edit tx: saved_state.Tx) {
    // A new table won't compile until it's listed here, so that it isn't left without a rule.
    State {
      names,
      series: _,
      trails: _,
      books: _,
      twists: _,
      invitations: _,
      chapters: _,
      readings: _,
      quits: _,
      removals: _,
      note_marks: _,
      reactions: _,
      marks: _,
    } = after

    only_own_name = names.all_changes(before.names, (member_id, _, _) => member_id == tx.user_id)
    tx.guard_rule(
      "only staff can set someone else's name",
      only_own_name or tx.role >= Role.staff.rank(),
    )

    only_authors_change_books = tx.keeps_rule(
      "only its author can change a book",
      rules.only_authors_change_books(before, after, tx.user_id),
    )
    proved require only_authors_change_books

    only_authors_change_contents = tx.keeps_rule(
      "only its author can change what's in a book",
      rules.only_authors_change_contents(before, after, tx.user_id),
    )
    proved require only_authors_change_contents

    readers_act_for_themselves = tx.keeps_rule(
      "readers act only for themselves, and not on their own book or one that they're removed from",
      rules.readers_act_for_themselves(before, after, tx.user_id),
    )
    proved require readers_act_for_themselves

    chapters_open_in_order = tx.keeps_rule(
      "a chapter is only opened after a reaction to the one before it",
      rules.chapters_open_in_order(before, after),
    )
    proved require chapters_open_in_order

    reactions_are_first_impressions = tx.keeps_rule(
      "a reaction is to the last chapter that its reader opened",
      rules.reactions_are_first_impressions(before, after),
    )
    proved require reactions_are_first_impressions

    reactions_are_final =
      tx.keeps_rule("a reaction is never edited", rules.reactions_are_final(before, after))
    proved require reactions_are_final

    giving_up_is_final =
      tx.keeps_rule("giving up is final", rules.giving_up_is_final(before, after))
    proved require giving_up_is_final

    quits_come_partway = tx.keeps_rule(
      "a reader only gives up after starting, and before finishing",
      rules.quits_come_partway(before, after),
    )
    proved require quits_come_partway

    moving_on_is_final =
      tx.keeps_rule("moving on is final", rules.moving_on_is_final(before, after))
    proved require moving_on_is_final

    opened_chapters_keep_their_place = tx.keeps_rule(
      "a chapter that has been opened keeps its place",
      rules.opened_chapters_keep_their_place(before, after),
    )
    proved require opened_chapters_keep_their_place

    deleted_books_leave_nothing = tx.keeps_rule(
      "nothing is left of a deleted book",
      rules.deleted_books_leave_nothing(before, after),
    )
    proved require deleted_books_leave_nothing

    allowances_are_kept = tx.keeps_rule(
      "nothing takes an account over its allowance, or further over it",
      rules.allowances_are_kept(before, after, tx.user_id),
    )
    proved require allowances_are_kept

    // `keeps_rule` proves a rule of a change to any rows at all, but the proofs of these three need
    // rows that agree with one another. So each is a plain guard, and is proved below given the
    // invariants.
    only_authors_change_series = rules.only_authors_change_series(before, after, tx.user_id)
    tx.guard_rule("only its author can add or delete a book's rounds", only_authors_change_series)

    round_numbers_are_never_reused = rules.round_numbers_are_never_reused(before, after)
    tx.guard_rule(
      "a round keeps its number, which is never used again",
      round_numbers_are_never_reused,
    )

    trails_follow_their_readers = rules.trails_follow_their_readers(before, after, tx.user_id)
    tx.guard_rule(
      "the rounds that a reader has begun are remembered, in order",
      trails_follow_their_readers,
    )

    // `keeps_rule` has this test built in. It lets off the tests that break a rule on purpose, and
    // package.stet stops any mutation from setting it.
    if not tx.skips_proof {
      proved require if invariants.hold(before) { only_authors_change_series }
      proved require if invariants.hold(before) { round_numbers_are_never_reused }
      proved require if invariants.hold(before) { trails_follow_their_readers }
    }
  }

  // A new release runs this on the rows that it starts with, as a change from an empty State. That
  // is when they're tested. For the mutations, the proof is enough.
  fn invariants(before: State, after: State, edit checks: saved_state.Checks) {
    rows_agree = before.books.size() > 0 or invariants.are_met(after)
    checks.guard_rule("the saved rows agree with one another", rows_agree)

    // The guard has already tested `rows_agree`, but the proof for a start needs it named here.
    proved require if invariants.hold(before) and rows_agree and checks.have_passed() {
      invariants.hold(after)
    }
  }
}

pub proof fn a_new_server_keeps_the_invariants() { claim invariants.hold(State {}) }

// This is the only way to save a quit, and main.stet claims that only `quitting.give_up` calls it.
pub fn State.add_quit(edit self, book_id: Str, reader_id: Str, quit: Quit) {
  @quits.insert((book_id, reader_id), Private(book_id, quit))
}

pub fn State.remove_quits(edit self, book_id: Str) { _ = @quits.remove_range(:under(book_id)) }

// A book has no trails until its second round is started, since nobody can have read another.
pub fn State.trail(self, book: Book, reader_id: Str) -> Trail {
  series_id = book.series_id else return Trail {}
  @trails.get((series_id, reader_id)) else Trail {}
}

// How many of a series' rounds haven't been deleted.
pub fn State.rounds_in(self, series_id: Str) -> Int {
  claim (result == 0) == every id: Text { @books.row(id)?.series_id != series_id }

  @books.count_by(it => it.series, series_id)
}

// How many of a book's chapters have been opened by anyone. They're always its first ones.
pub fn State.furthest_opened(self, book_id: Str) -> Size {
  // The rules and the mutations both call this, so only this claim would notice a mistake in it.
  claim every reader_id: Text {
    (@readings.row((book_id, reader_id))?.opened else 0) <= result
  }

  claim result == 0
    or any key: (Text, Text) { key.0 == book_id and @readings.row(key)?.opened == result }

  @readings.all().under(book_id).values().map(reading => reading.opened).max() else 0
}
