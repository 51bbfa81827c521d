// The books that several files' scenes start from, with their readers.
import calls { Seen }
import server/scenarios { TestClient }
import ./account { joined, signed_in }
import ./books
import ./chapters { Writing }
import ./helpers {
  add_book, book_with_chapters, heading_of, mark_right, move_on, new_reader, read_on, revise,
  set_twist, start_round,
}
import ./quitting
import ./reading

// Returns Ann, her book of three chapters, and Bo, who has joined it.
pub fn ann_and_bo() -> (TestClient, Text, TestClient) {
  ann = joined("ann")
  book = book_with_chapters(ann, 3)
  bo = new_reader(ann, book, "bo")
  (ann, book, bo)
}

// Returns Ann and her complete book of five chapters, whose twist is in the fourth. A star is a
// guess that she has marked as right.
//
//     bo    5   4*  2   5   5   finished
//     cy    4   4   3*  5   4   finished
//     di    4   5   2   4*      has opened chapter 5
//     ed    3   2               opened chapter 3, and gave up
//     flo   5*                  hasn't opened chapter 2
//     gus                       hasn't started
pub fn tested_book() -> (TestClient, Text) {
  ann = joined("ann")
  book = book_with_chapters(ann, 5)
  ann.send(Server.books.set_complete(book, true))
  set_twist(ann, book, 4)
  [bo, cy, di, ed, flo, _] =
    ["bo", "cy", "di", "ed", "flo", "gus"].map(name => new_reader(ann, book, name)) else never
  read_on(bo, book, [5, 4, 2, 5, 5])
  read_on(cy, book, [4, 4, 3, 5, 4])
  read_on(di, book, [4, 5, 2, 4])
  di.send(Server.reading.open(book, 5))
  read_on(ed, book, [3, 2])
  ed.send(Server.reading.open(book, 3))
  ed.send(Server.quitting.give_up(book, 3, :too_slow))
  read_on(flo, book, [5])
  for (name, number) in [("bo", 2), ("cy", 3), ("di", 4), ("flo", 1)] {
    mark_right(ann, book, name, number)
  }

  (ann, book)
}

// Returns Ann and her complete book, with chapters A to D and the twist in D. A star is a guess
// that she has marked as right.
//
//     bo    4*  2   3   5   finished
//     cy    5   2*  3   4   finished
//     di    4   1           gave up at B
//     ed    5               has opened B
pub fn first_round() -> (TestClient, Text) {
  ann = joined("ann")
  book = add_book(ann)
  writings = ["A", "B", "C", "D"].map(it => Writing { title: it, text: "Text of {it}." })
  ann.send(Server.chapters.add(book, writings))
  ann.send(Server.books.set_complete(book, true))
  set_twist(ann, book, 4)
  [bo, cy, di, ed] = ["bo", "cy", "di", "ed"].map(name => new_reader(ann, book, name)) else never
  read_on(bo, book, [4, 2, 3, 5])
  read_on(cy, book, [5, 2, 3, 4])
  read_on(di, book, [4, 1])
  di.send(Server.quitting.give_up(book, 2, :too_slow))
  read_on(ed, book, [5])
  ed.send(Server.reading.open(book, 2))
  mark_right(ann, book, "bo", 1)
  mark_right(ann, book, "cy", 2)
  (ann, book)
}

// Deletes C, moves B first, rewrites it as "New B", and adds N before D.
pub fn reshape_round(ann: TestClient, book: Str) {
  [a, b, c, d] = [1, 2, 3, 4].map(number => heading_of(ann, book, number)) else never
  ann.send(Server.chapters.delete(book, Seen.of(c)))
  ann.send(Server.chapters.move(book, b.id, a.id))
  revise(ann, book, 1, Writing { title: "New B", text: "Faster." })
  ann.send(Server.chapters.add(book, [Writing { title: "N", text: "Text of N." }]))
  ann.send(Server.chapters.move(book, heading_of(ann, book, 4).id, d.id))
}

// Returns Ann, her first round, and the second, whose chapters are B, A, N and D.
//
//     flo   4   4   3*  5   finished
//     gus   5   3   4   4   finished
//     hal   4
pub fn two_rounds() -> (TestClient, Text, Text) {
  (ann, first) = first_round()
  second = start_round(ann, first)
  reshape_round(ann, second)
  read_on(new_reader(ann, second, "flo"), second, [4, 4, 3, 5])
  read_on(new_reader(ann, second, "gus"), second, [5, 3, 4, 4])
  read_on(new_reader(ann, second, "hal"), second, [4])
  mark_right(ann, second, "flo", 3)
  (ann, first, second)
}

// Bo rates the second round's B and A 1 each and gives up, and Ann marks his first guess as right.
pub fn bo_returns(ann: TestClient, second: Str) {
  bo = signed_in("bo")
  move_on(bo, ann, second)
  read_on(bo, second, [1, 1])
  bo.send(Server.quitting.give_up(second, 2, :predictable))
  mark_right(ann, second, "bo", 1)
}
