import ../share/responses { Interest }
import ./journey { Answer }
import ./progress { Progress }
import ./rows { Reaction }

// A reader who gave these ratings, and whose guesses after the `right` chapters were marked so.
fn reader(given: [Interest], right: [Int] = [], has_given_up: Bool = false) -> Journey {
  answers = List.filled_by(given.size, index => Answer {
    reaction: Reaction { interest: given[index], guess: "Rain", comment: "", at: Moment.epoch() },
    mark: if right.has(index + 1) { :right } else { none },
  })

  progress = Progress {
    opened: given.size,
    has_reacted: true,
    has_given_up,
    is_removed: false,
    has_moved_on: false,
  }

  Journey {
    reader_id: "",
    is_returning: false,
    progress,
    active_at: Moment.epoch(),
    answers,
    quit: none,
    is_note_right: false,
  }
}

const book = Book {
  author_id: "",
  title: "Tides",
  blurb: "",
  chapter_ids: ["1", "2", "3"],
  is_complete: true,
}

test "with no readers there's nothing to report" {
  expect biggest_drop([], 3) is none and obvious_by([], 3) is none
  expect ratings([], 1).is_empty() and foresaw([], 2) == 0 and unmarked([], none) == 0
}

test "a keen reader who's behind doesn't make the next chapter look like a drop" {
  expect biggest_drop([reader([5]), reader([2, 2, 3])], 3) is none
}

test "the biggest drop is the one that cost the most points, and the earlier one in a tie" {
  expect biggest_drop([reader([5, 3]), reader([5, 4, 1])], 3) == 2
  expect biggest_drop([reader([4, 5]), reader([5, 4, 3])], 3) == 3
}

test "those who are reading, finished or gave up are told apart" {
  all = [reader([3]), reader([3], has_given_up: true), reader([3, 3]), reader([3, 3, 3])]
  expect [1, 2, 3].map(number => quit_at(all, book, number)) == [1, 0, 0]
  expect [1, 2, 3].map(number => resting_at(all, book, number)) == [1, 1, 0]
}

test "a right guess counts only before the twist's chapter, and a reader counts once" {
  all = [reader([3, 3, 3], right: [1, 2]), reader([3, 3, 3], right: [3]), reader([3, 3])]
  expect (foresaw(all, 3), surprised(all, 3), unmarked(all, 3)) == (1, 1, 4)
  expect (foresaw(all, 1), surprised(all, 1), unmarked(all, 1)) == (0, 3, 0)
  expect unmarked(all, none) == 5
}

test "a twist is obvious once more than half of a chapter's readers have guessed it" {
  (early, late) = (reader([3, 3, 3], right: [1]), reader([3, 3, 3], right: [2]))
  expect obvious_by([early, late], 3) == 2
  expect obvious_by([early, late], 2) is none
  expect obvious_by([reader([3], right: [1]), reader([3, 3])], 3) is none
  expect obvious_by([early, late, reader([3, 3]), reader([3, 3])], 3) is none
}

test "one reader who's ahead of the rest doesn't make a twist obvious" {
  expect obvious_by([reader([3, 3], right: [2]), reader([3]), reader([3])], 3) is none
}
