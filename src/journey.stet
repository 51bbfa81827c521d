// All that one reader has said about one book, with the author's marks.
import ./progress { Progress }
import ./rows { Mark, Quit, Reaction }

pub data Answer { reaction: Reaction, mark: Mark? }

// The answer to chapter 1 is `answers[0]`, and so on.
pub data Journey {
  reader_id: Text,
  is_returning: Bool,
  progress: Progress,
  active_at: Moment,
  answers: List<Answer>,
  quit: Quit?,
  is_note_right: Bool,  // whether the author has marked the note that they left on giving up
}

pub fn Journey.rating(self, number: Int) -> Int? {
  Int((try @answers.get(number - 1)).reaction.interest)
}

// How much lower they rated this chapter than the one before, or 0 unless they rated both.
pub fn Journey.points_lost(self, number: Int) -> Int {
  (some(earlier), some(later)) = (@rating(number - 1), @rating(number)) else return 0
  earlier - later
}

// Whether a guess that was made after chapter `number` came before the twist's chapter was opened.
// A reader can only react to the last chapter that they opened, so the numbers are enough.
pub fn is_before_twist(number: Int, twist: Int) -> Bool { number < twist }

// The chapter after which the reader first guessed the twist, if they foresaw it.
pub fn Journey.foresaw_after(self, twist: Int) -> Int? {
  spec is_note_in_time = @is_note_right and @progress.opened < twist
  claim if result is some(number) {
    1 <= number < twist
      and (@answers.get(number - 1)?.mark == :right
        or (is_note_in_time and number == @answers.size))
  }

  claim every index, answer in @answers {
    if answer.mark == :right and index + 1 < twist { result is some(first) and first <= index + 1 }
  }

  claim if is_note_in_time and 1 <= @answers.size < twist { result is not none }

  // A parting note is the last thing that they said, so any right guess comes before it.
  first_right = @answers.find_where(answer => answer.mark == :right).map(index => index + 1)
  number = first_right else try @note_counts_after(twist)
  if is_before_twist(number, twist) { number } else { none }
}

// A marked note counts as a guess after the last chapter that they reacted to. They may have opened
// one more before they wrote it, though, and if that's the twist's, the note is hindsight.
fn Journey.note_counts_after(self, twist: Int) -> Int? {
  is_in_time = is_before_twist(@progress.opened, twist)
  if @is_note_right and is_in_time and not @answers.is_empty() { @answers.size } else { none }
}

// How many of their guesses could still turn out to have foreseen the twist.
pub fn Journey.unmarked(self, twist: Int?) -> Int {
  var count = 0
  for index, answer in @answers {
    is_in_time = twist.map(it => is_before_twist(index + 1, it)) else true
    if is_in_time and answer.mark is none and not answer.reaction.guess.is_blank() { count += 1 }
  }

  count
}

// Whether they opened the twist's chapter without having guessed it.
pub fn Journey.is_surprised(self, twist: Int) -> Bool {
  @progress.opened >= twist and @foresaw_after(twist) is none
}
