// How far a reader has got, and what they may do next.
import calls
import ./rows { Book }

// `has_reacted` is about the last chapter that they opened. One who has moved on has since begun
// another round.
pub data Progress {
  opened: Size,
  has_reacted: Bool,
  has_given_up: Bool,
  is_removed: Bool,
  has_moved_on: Bool,
}

pub type Standing = not_started | reading | caught_up | finished | gave_up | removed | moved_on

pub fn Progress.standing(self, book: Book) -> Standing {
  // Nobody has quit unless they said so.
  claim (result is :gave_up) == @has_given_up
  claim (result is :finished)
    == (book.is_complete
      and @opened >= book.chapter_ids.size
      and @has_reacted
      and not @has_given_up)
  claim (result is :moved_on)
    == (@has_moved_on and not @is_removed and result is not :gave_up | :finished)

  if @has_given_up { return :gave_up }
  is_at_end = @has_reacted and @opened >= book.chapter_ids.size
  if is_at_end and book.is_complete { return :finished }
  if @is_removed { return :removed }
  if @has_moved_on { return :moved_on }
  if @opened == 0 { return :not_started }
  if is_at_end { :caught_up } else { :reading }
}

// The rules would all hold if every reader were refused, so these say exactly when one isn't. A
// reader who has been removed doesn't get this far, since access.stet turns them away.

pub fn Progress.check_may_open(self, book: Book, number: Int) {
  claim succeeds
    == (not @has_given_up
      and not @has_moved_on
      and number == @opened + 1
      and number <= book.chapter_ids.size
      and (@opened == 0 or @has_reacted))

  @check_still_reading()
  if not (1 <= number <= book.chapter_ids.size) {
    fail calls.not_found("There's no chapter {number} yet.")
  }

  if number - 1 != @opened or (@opened > 0 and not @has_reacted) {
    fail calls.forbidden("Chapter {number} is locked until you've reacted to the one before it.")
  }
}

pub fn Progress.check_may_react(self, number: Int) {
  claim succeeds
    == (not @has_given_up
      and not @has_moved_on
      and not @has_reacted
      and number == @opened
      and number > 0)

  @check_still_reading()
  if not (1 <= number <= @opened) { fail calls.forbidden("Open chapter {number} first.") }
  if number < @opened or @has_reacted {
    fail calls.forbidden("You've already reacted to chapter {number}, and that can't be changed.")
  }
}

// `number` is the last chapter that their screen showed as opened.
pub fn Progress.check_may_give_up(self, book: Book, number: Int) {
  claim succeeds
    == (@standing(book) is not :gave_up | :finished
      and not @has_moved_on
      and number == @opened
      and number > 0)

  @check_still_reading()
  if @opened == 0 { fail calls.forbidden("You haven't started this book yet.") }
  if @standing(book) is :finished { fail calls.forbidden("You've already finished this book.") }
  if number != @opened {
    fail calls.forbidden("You're on chapter {@opened} now. Give up there if you still want to.")
  }
}

fn Progress.check_still_reading(self) {
  if @has_given_up {
    fail calls.forbidden("You've given up on this book, and that's final.")
  }

  if @has_moved_on {
    fail calls.forbidden("You've moved on to another round, so you can only reread this one.")
  }
}
