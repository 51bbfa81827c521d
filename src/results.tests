import server/scenarios { TestClient, wait }
import ./account { joined, signed_in }
import ./chapters { book_with_chapters }
import ./feedback { mark_right }
import ./invitations { new_reader }
import ./main { play }
import ./reading { read_on }
import ./twists { set_twist }
import ./books

with scenarios

// Returns Ann and her complete book of five chapters, whose twist is in the fourth. A star is a
// guess that she has marked as right.
//
//     bo    5   4*  2   5   5   finished
//     cy    4   4   3*  5   4   finished
//     di    4   5   2   4*      has opened chapter 5
//     ed    3   2               opened chapter 3, and gave up
//     flo   5*                  hasn't opened chapter 2
//     gus                       hasn't started
pub fn tested_book() -> (TestClient, Text) {
  ann = joined("ann")
  book = book_with_chapters(ann, 5)
  ann.send(Server.books.set_complete(book, true))
  set_twist(ann, book, 4)
  [bo, cy, di, ed, flo, _] =
    ["bo", "cy", "di", "ed", "flo", "gus"].map(name => new_reader(ann, book, name)) else never
  read_on(bo, book, [5, 4, 2, 5, 5])
  read_on(cy, book, [4, 4, 3, 5, 4])
  read_on(di, book, [4, 5, 2, 4])
  di.send(Server.reading.open(book, 5))
  read_on(ed, book, [3, 2])
  ed.send(Server.reading.open(book, 3))
  ed.send(Server.reading.give_up(book, 3, :too_slow))
  read_on(flo, book, [5])
  for (name, number) in [("bo", 2), ("cy", 3), ("di", 4), ("flo", 1)] {
    mark_right(ann, book, name, number)
  }

  (ann, book)
}

test "the results match figures that were worked out by hand" {
  play(() => {
    (ann, book) = tested_book()
    results = ann.send(Server.results.summary(book))
    expect results.standings == [:finished, :finished, :reading, :gave_up, :reading, :not_started]
    expect results.chapters.map(it => it.ratings.sum()) == [21, 15, 7, 14, 9]
    expect results.chapters.map(it => (it.read_past, it.resting, it.quit))
      == [(4, 1, 0), (4, 0, 0), (3, 0, 1), (3, 0, 0), (2, 1, 0)]
    expect results.chapters.map(it => it.knew_twist) == [some(1), some(1), some(2), none, none]
    expect results.biggest_drop == 3 and results.unmarked == 9
    expect results.twist == TwistResult { number: 4, foresaw: 3, surprised: 1, obvious_by: 3 }
  })
}

test "moving the twist earlier turns later right guesses into hindsight" {
  play(() => {
    (ann, book) = tested_book()
    set_twist(ann, book, 2)
    expect ann.send(Server.results.summary(book)).twist
      == TwistResult { number: 2, foresaw: 1, surprised: 4, obvious_by: none }
  })
}

test "readers who go quiet for weeks still haven't quit" {
  play(() => {
    (ann, book) = tested_book()
    before = ann.send(Server.results.summary(book))
    wait(24h * 45)
    expect signed_in("ann").send(Server.results.summary(book)) == before
  })
}
