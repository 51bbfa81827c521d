// The arithmetic behind the charts. Chapters are given by their numbers.
import ./journey { Journey }
import ./rows { Book }

// ## Interest

// Every rating that the chapter has been given.
pub fn ratings(journeys: [Journey], number: Int) -> List<Int> {
  claim result
    == journeys.filter(it => 1 <= number <= it.answers.size).map(it => interest_in(it, number))

  journeys.filter_map(it => it.rating(number))
}

pub spec fn interest_in(reader: Journey, number: Int) -> Int {
  if 1 <= number <= reader.answers.size { reader.answers[number - 1].reaction.interest } else { 0 }
}

// How many points lower a chapter was rated than the one before, added up over those who rated
// both. Comparing the two averages would blame it for the opinions of readers who haven't got
// there.
pub fn points_lost(journeys: [Journey], number: Int) -> Int {
  claim result == journeys.sum(it => if 2 <= number <= it.answers.size {
    interest_in(it, number - 1) - interest_in(it, number)
  } else {
    0
  })

  journeys.sum(it => it.points_lost(number))
}

// The chapter that lost the most points, if any lost some.
pub fn biggest_drop(journeys: [Journey], chapter_count: Size) -> Int? {
  claim every number in 1..=chapter_count {
    points_lost(journeys, number)
      <= if result is some(worst) { points_lost(journeys, worst) } else { 0 }
  }

  claim if result is some(worst) {
    1 <= worst <= chapter_count and points_lost(journeys, worst) > 0
  }

  // A tie goes to the earlier chapter.
  claim if result is some(worst) {
    every earlier in 1..worst {
      points_lost(journeys, earlier) < points_lost(journeys, worst)
    }
  }

  var worst: Int? = none, most = 0
  for number in 1..=chapter_count {
    invariant every earlier in 1..number { points_lost(journeys, earlier) <= most }
    invariant if worst is some(it) {
      1 <= it < number
        and most == points_lost(journeys, it) > 0
        and every earlier in 1..it { points_lost(journeys, earlier) < most }
    } else {
      most == 0
    }

    lost = points_lost(journeys, number)
    if lost > most { (worst, most) = (some(number), lost) }
  }

  worst
}

// ## Quitting

pub fn quit_at(journeys: [Journey], book: Book, number: Int) -> Int {
  claim result == journeys.count(it => it.progress.has_given_up and it.progress.opened == number)

  journeys.count(it => it.progress.standing(book) is :gave_up and it.progress.opened == number)
}

// The readers whose last opened chapter is this one, and who may yet go on.
pub fn resting_at(journeys: [Journey], book: Book, number: Int) -> Int {
  journeys.count(
    it => it.progress.standing(book) is :reading | :caught_up and it.progress.opened == number
  )
}

// The readers who opened a later chapter, or finished the book with this one.
pub fn read_past(journeys: [Journey], book: Book, number: Int) -> Int {
  journeys.count(it => {
    it.progress.opened > number
      or (it.progress.opened == number and it.progress.standing(book) is :finished)
  })
}

// One more reader who hasn't said that they're giving up adds to no chapter's count of quitters,
// wherever they are and however long ago they were last seen.
pub proof fn slow_readers_are_not_quitters(journeys: [Journey], book: Book, number: Int) {
  require journeys.last() is some(slow) and not slow.progress.has_given_up
  claim quit_at(journeys, book, number) == quit_at(journeys[..journeys.size - 1], book, number)
}

// ## The twist

// Of those who reacted to this chapter, how many had foreseen the twist by then.
pub fn knew_by(journeys: [Journey], twist: Int, number: Int) -> Int {
  claim result <= reacted_to(journeys, number)
  claim result == journeys.count(
    it => it.answers.size >= number and has_right_guess_by(it, twist, min(number, twist - 1))
  )

  journeys.count(
    it => it.answers.size >= number and it.foresaw_after(twist) is some(first) and first <= number
  )
}

fn reacted_to(journeys: [Journey], number: Int) -> Int {
  journeys.count(it => it.answers.size >= number)
}

// Whether most of those who reacted to this chapter had foreseen the twist by then.
pub fn is_obvious_at(journeys: [Journey], twist: Int, number: Int) -> Bool {
  // One sharp reader, who's further on than the rest, doesn't make a twist obvious.
  claim if result { foresaw(journeys, twist) >= 2 }

  spec knowing = knew_by(journeys, twist, number)
  spec unknowing = journeys.count(it => it.answers.size >= number) - knowing
  claim result == (knowing >= 2 and knowing > unknowing)

  knew = knew_by(journeys, twist, number)
  knew >= 2 and 2 * knew > reacted_to(journeys, number)
}

// A twist that at least two readers, and all who've got that far, have guessed is never missed.
pub proof fn unanimous_guess_is_obvious(journeys: [Journey], twist: Size, number: Int) {
  require 1 <= number < twist and reacted_to(journeys, number) >= 2
  require every it in journeys {
    it.answers.size < number or has_right_guess_by(it, twist, number)
  }

  claim obvious_by(journeys, twist) is some(first) and first <= number

  prove is_obvious_at(journeys, twist, number)
}

pub fn obvious_by(journeys: [Journey], twist: Size) -> Int? {
  claim if result is some(first) { 1 <= first < twist and is_obvious_at(journeys, twist, first) }
  claim every number in 1..(result else twist) { not is_obvious_at(journeys, twist, number) }

  for number in 1..twist {
    if is_obvious_at(journeys, twist, number) { return number }
  }

  none
}

pub fn foresaw(journeys: [Journey], twist: Int) -> Int {
  // Guesses from the twist's chapter on are hindsight, and no mark on them makes anyone count.
  claim result == journeys.count(it => has_early_right_guess(it, twist))

  journeys.count(it => it.foresaw_after(twist) is not none)
}

spec fn has_early_right_guess(reader: Journey, twist: Int) -> Bool {
  has_right_guess_by(reader, twist, twist - 1)
}

pub spec fn has_right_guess_by(reader: Journey, twist: Int, number: Int) -> Bool {
  (any index, answer in reader.answers { index + 1 <= number and answer.mark == :right })
    or (reader.is_note_right
      and reader.progress.opened < twist
      and 1 <= reader.answers.size <= number)
}

pub fn surprised(journeys: [Journey], twist: Int) -> Int {
  claim result
    == journeys.count(it => it.progress.opened >= twist and not has_early_right_guess(it, twist))

  journeys.count(it => it.is_surprised(twist))
}

// The guesses that could still turn out to have foreseen the twist.
pub fn unmarked(journeys: [Journey], twist: Int?) -> Int { journeys.sum(it => it.unmarked(twist)) }
