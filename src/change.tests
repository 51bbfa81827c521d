// This many ratings, which add up to `total`.
fn ratings(count: Int, total: Int) -> List<Int> {
  List.filled_by(count, index => (total + index) / count)
}

test "a change takes two ratings in each round" {
  expect between([1, 2], [5]) is none and between([5], [1, 2]) is none and between([], []) is none
  expect between([1, 2], [5, 5])?.in_tenths() == 35
}

test "a change is worked out before it's rounded" {
  // The averages show as 1.7 and 4.3, which are only 2.6 apart.
  expect between([2, 2, 1], [4, 5, 4])?.in_tenths() == 27
}

test "a half goes away from zero, even where a float falls short of it" {
  (total, tenths) = each((61, 1), (59, -1), (65, 3), (55, -3), (87, 14), (33, -14), (60, 0))
  expect between([3, 3], ratings(20, total))?.in_tenths() == tenths
}

test "a change that's too small to show can still be the biggest" {
  changes = [between([3, 3], ratings(30, 91)), between([3, 3], ratings(25, 76)), none]
  expect changes.map(it => it?.in_tenths()) == [some(0), some(0), none]
  expect biggest(changes, :gain) == 2 and biggest(changes, :loss) is none
}

test "a tie goes to the earlier chapter, and no change is neither a gain nor a loss" {
  // Each of these is a third of a point, though as floats the first is the least.
  thirds = [([4, 4], [4, 4, 5]), ([1, 1], [1, 1, 2]), ([2, 2, 1], [2, 2])]
  expect biggest(thirds.map(it => between(it.0, it.1)), :gain) == 1
  expect biggest(thirds.map(it => between(it.1, it.0)), :loss) == 1
  expect biggest([none, between([4, 5], [5, 4])], each(:gain, :loss)) is none
}

test "a million ratings in each round don't overflow" {
  (low, high) = (List.filled(1_000_000, 1), List.filled(1_000_000, 5))
  expect biggest([between(low, low), between(low, high), between(low, high)], :gain) == 2
}
