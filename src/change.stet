// How a chapter's average rating changed between two rounds.

// The change is `points / over`. It's a fraction, since a float would get halves and ties wrong.
pub data Change { points: Int, over: Int } where over > 0

// It's none unless both rounds have at least two ratings.
pub fn between(earlier: [Int], later: [Int]) -> Change? {
  claim (result is not none) == (earlier.size >= 2 and later.size >= 2)
  claim if result is some(change) {
    change.points == later.sum() * earlier.size - earlier.sum() * later.size
      and change.over == earlier.size * later.size
  }

  if earlier.size < 2 or later.size < 2 { return none }
  Change {
    points: later.sum() * earlier.size - earlier.sum() * later.size,
    over: earlier.size * later.size,
  }
}

pub fn Change.in_tenths(self) -> Int {
  claim rounds_to(self, result)

  size = (20 * @points.abs() + @over) / (2 * @over)
  if @points < 0 { -size } else { size }
}

// Whether it's within half a tenth of this many, with a half going away from zero.
pub spec fn rounds_to(change: Change, tenths: Int) -> Bool {
  (excess, half) = (2 * (tenths * change.over - 10 * change.points), change.over)
  if change.points < 0 { -half <= excess < half } else { -half < excess <= half }
}

pub type Direction = gain | loss

// Whether `a` goes further in this direction than `b` does.
fn Direction.favors(self, a: Change, b: Change) -> Bool {
  (left, right) = (i128(a.points) * i128(b.over), i128(b.points) * i128(a.over))
  if self is :gain { left > right } else { left < right }
}

const no_change = Change { points: 0, over: 1 }

// The number of the chapter that gained or lost most, if any did. The first change is chapter 1's.
pub fn biggest(changes: [Change?], direction: Direction) -> Int? {
  claim is_biggest(result, changes, direction)

  var best: Int? = none, most = no_change
  for index, maybe in changes {
    invariant is_biggest(best, changes[..index], direction)
    invariant if best is some(number) { changes[number - 1] == most } else { most == no_change }

    if maybe is some(change) and direction.favors(change, most) {
      proof beats_all_that_are_beaten(change, most, no_change, direction)
      prove every it in changes[..index] {
        if it is some(other) { goes_further(change, other, direction) }
      } by {
        beats_all_that_are_beaten(change, most, it else no_change, direction)
      }

      (best, most) = (some(index + 1), change)
    }
  }

  best
}

// A tie goes to the earlier chapter.
pub spec fn is_biggest(number: Int?, changes: [Change?], direction: Direction) -> Bool {
  chosen = number else return every maybe in changes {
    if maybe is some(change) { not goes_further(change, no_change, direction) }
  }

  1 <= chosen <= changes.size
    and changes[chosen - 1] is some(most)
    and goes_further(most, no_change, direction)
    and every index, maybe in changes {
      if maybe is some(change) {
        not goes_further(change, most, direction)
          and (index + 1 >= chosen or goes_further(most, change, direction))
      }
    }
}

spec fn goes_further(a: Change, b: Change, direction: Direction) -> Bool {
  match direction {
    :gain => a.points * b.over > b.points * a.over
    :loss => a.points * b.over < b.points * a.over
  }
}

proof fn beats_all_that_are_beaten(a: Change, b: Change, c: Change, direction: Direction) {
  require goes_further(a, b, direction)
  claim if not goes_further(c, b, direction) { goes_further(a, c, direction) }
}
