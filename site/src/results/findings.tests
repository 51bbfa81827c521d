import messages
import ../../../src/comparison { ComparedChapter, RoundResults }

// Results for a book whose chapters lost this many readers each.
fn with_quits(quits: [Int]) -> Results {
  chapters = List.filled_by(quits.size, index => ChapterResult {
    number: index + 1,
    title: "",
    ratings: [],
    points_lost: 0,
    read_past: 0,
    resting: 0,
    quit: quits[index],
    knew_twist: none,
    is_obvious: false,
  })

  Results {
    standings: [],
    returning: 0,
    chapters,
    is_complete: true,
    biggest_drop: none,
    quit_reasons: [],
    twist: none,
    unmarked: 0,
  }
}

test "the headline counts everyone who gave up, and names each place"
    with Intl = messages.English {} {
  expect quitting(with_quits([0, 3])).headline == "3 readers gave up at chapter 2"
  expect quitting(with_quits([2, 0, 1])).headline == "3 readers gave up, at chapters 1 and 3"
}

test "a twist that only some have guessed is neither obvious nor unforeseen" {
  twist = TwistResult { number: 9, foresaw: 1, surprised: 4, obvious_by: none }
  expect foresight(twist).headline == "The twist was guessed, but isn't obvious"
}

test "a round's line on the twist has its verdict, and any guesses that could change it" {
  twist = TwistResult { number: 9, foresaw: 2, surprised: 0, obvious_by: none }
  (found, unmarked, line) = each(
    (none, 3, "No chapter is noted as revealing the twist."),
    (some(twist), 0, "The twist isn't obvious."),
    (some(TwistResult { ..twist, obvious_by: 4 }), 0, "The twist was obvious by chapter 4."),
    (some(twist), 2, "The twist isn't obvious. This may change, with 2 guesses still to mark."),
  )
  expect foresight_in_brief(Results { ..with_quits([]), twist: found, unmarked }) == line
}

// Results in which this many readers rated two chapters, and the second lost this many points.
fn with_drop(raters: Int, points_lost: Int) -> Results {
  var results = with_quits([0, 0])
  for edit chapter in results.chapters { chapter.ratings = List.filled(raters, 3) }
  results.chapters[1].points_lost = points_lost
  Results { ..results, biggest_drop: 2 }
}

expect interest(with_drop(21, 1)).detail
  == "The 21 readers who rated it gave it slightly less than chapter 1, on average."

type Raters = Int where 1 <= it <= 500

test "a drop is never said to be nothing, and its figure is the average" (
  raters: Raters,
  lost: Raters,
) {
  points = 1 + lost % (4 * raters)
  detail = interest(with_drop(raters, points)).detail
  amount = detail.cut_text("gave it ").1?.cut(' ').0 else ""
  if amount.to_float() is some(figure) {
    expect figure > 0.0 and (figure - F64(points) / F64(raters)).abs() < 0.051
  } else {
    expect amount == "slightly" and 10 * points < raters
  }
}

expect [27, -10, 0, -3].map(change_text) == ["+2.7", "−1.0", "0.0", "−0.3"]

test "the comparison's headline names only a gain or a loss that there was" {
  (gained_most, lost_most, headline) = each(
    (some(2), none, "Chapter 2 gained most, and none lost"),
    (none, some(1), "Chapter 1 lost most, and none gained"),
    (none, none, "No chapter gained or lost"),
  )
  compared = Comparison {
    later: RoundResults { round: 2, results: with_quits([0, 0]) },
    earlier: RoundResults { round: 1, results: with_quits([0, 0]) },
    chapters: [1, 2].map(it => ComparedChapter {
      number: it,
      earlier_number: it,
      change_in_tenths: 0,
    }),
    gained_most,
    lost_most,
  }

  expect revision(compared).headline == headline
}

type Fate = kept | added | cut

// Every chapter has the same ratings, so one that's in both rounds hasn't changed once they're in.
fn compared_by(fates: [Fate], is_fully_rated: Bool) -> Comparison {
  var chapters = List<ComparedChapter>(), later: Size = 0, earlier: Size = 0
  for fate in fates {
    if fate is not :cut { later += 1 }
    if fate is not :added { earlier += 1 }
    chapters.push(ComparedChapter {
      number: if fate is :cut { none } else { later },
      earlier_number: if fate is :added { none } else { earlier },
      change_in_tenths: if fate is :kept and is_fully_rated { 0 } else { none },
    })
  }

  Comparison {
    later: RoundResults { round: 2, results: with_quits(List.filled(later, 0)) },
    earlier: RoundResults { round: 1, results: with_quits(List.filled(earlier, 0)) },
    chapters,
    gained_most: none,
    lost_most: none,
  }
}

test "she's told that it's too early only if more ratings would change the headline" (
  fates: List<Fate>,
) {
  unrated = revision(compared_by(fates, false)).headline
  rated = revision(compared_by(fates, true)).headline
  expect not rated.contains("too early")
  expect unrated.contains("too early") == (unrated != rated)
  expect (unrated == "These rounds have no chapters in common") == not fates.has(:kept)
}
