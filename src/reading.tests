import tasks
import server/scenarios { TestClient, kill, start }
import ./account { joined }
import ./chapters { book_with_chapters }
import ./invitations { code_of, new_reader }
import ./main { play }
import ./books

with scenarios

// Opens each next chapter and gives it the next of these ratings.
pub fn read_on(reader: TestClient, book: Str, ratings: [Interest]) {
  for interest in ratings {
    number = journal_of(reader, book).chapters.count(it => it.reaction is not none) + 1
    reader.send(Server.reading.open(book, number))
    reader.send(Server.reading.react(book, number, interest, "Guess {number}"))
  }
}

pub fn journal_of(reader: TestClient, book: Str) -> Journal {
  reader.send(Server.reading.journal(book))
}

// Returns Ann, her book of three chapters, and Bo, who has joined it.
pub fn ann_and_bo() -> (TestClient, Text, TestClient) {
  ann = joined("ann")
  book = book_with_chapters(ann, 3)
  bo = new_reader(ann, book, "bo")
  (ann, book, bo)
}

test "each chapter stays locked until the one before it has a reaction" {
  play(() => {
    (_, book, bo) = ann_and_bo()
    for number in 1..=3 {
      for locked in [-1, 0, number + 1, number + 2, Int.max_value()] {
        expect bo.send(Server.reading.open(book, locked)) fails e
          and e.kind is :forbidden | :not_found
      }

      expect bo.send(Server.reading.chapter_text(book, number)) fails e and e.kind is :forbidden
      expect bo.send(Server.reading.react(book, number, 3, "Early")) fails e
        and e.message == "Open chapter {number} first."

      bo.send(Server.reading.open(book, number))
      expect bo.send(Server.reading.chapter_text(book, number)) == "Text of {number}."
      expect journal_of(bo, book).chapters.size == number
      expect bo.send(Server.reading.open(book, number + 1)) fails _
      bo.send(Server.reading.react(book, number, 3, "Rain"))
    }
  })
}

test "a reaction can't be changed, even by joining again or after a restart" {
  play(() => {
    (ann, book, bo) = ann_and_bo()
    read_on(bo, book, [2])
    bo.send(Server.reading.open(book, each(1, 2)))
    kill()
    start([])
    bo.send(Server.invitations.join(book, code_of(ann, book)))
    expect bo.send(Server.reading.react(book, 1, 5, "Hindsight")) fails e
      and e.message == "You've already reacted to chapter 1, and that can't be changed."
    expect journal_of(bo, book).chapters[0].reaction?.interest == 2
  })
}

test "only the ending needs no guess, and only reacting to it finishes a book" {
  play(() => {
    (ann, book, bo) = ann_and_bo()
    read_on(bo, book, [3, 3])
    bo.send(Server.reading.open(book, 3))
    expect bo.send(Server.reading.react(book, 3, 4, " ")) fails e
      and e.message == "Make a guess, however wild."
    ann.send(Server.books.set_complete(book, true))
    expect journal_of(bo, book).bookmark.standing is :reading

    bo.send(Server.reading.react(book, 3, 4))
    expect journal_of(bo, book).bookmark.standing is :finished
    expect bo.send(Server.reading.give_up(book, 3, :other)) fails e
      and e.message == "You've already finished this book."
    ann.send(Server.books.set_complete(book, false))
    expect journal_of(bo, book).bookmark.standing is :caught_up
  })
}

test "giving up is final, and a screen that's behind can't do it" {
  play(() => {
    (_, book, bo) = ann_and_bo()
    expect bo.send(Server.reading.give_up(book, 0, :other)) fails e and e.kind is :forbidden
    read_on(bo, book, [3])
    bo.send(Server.reading.open(book, 2))
    expect bo.send(Server.reading.give_up(book, 1, :other)) fails e
      and e.message.contains("You're on chapter 2 now")

    bo.send(Server.reading.give_up(book, 2, :too_slow))
    for call in [
      Server.reading.react(book, 2, 3, "Rain"),
      Server.reading.open(book, 3),
      Server.reading.give_up(book, 2, :no_time),
    ] {
      expect bo.send(call) fails e and e.message.contains("that's final")
    }

    expect bo.send(Server.reading.chapter_text(book, 2)) == "Text of 2."
  })
}

test "neither the author nor a stranger can read as a reader" {
  play(() => {
    (ann, book, _) = ann_and_bo()
    for other in [ann, joined("mal")] {
      expect other.send(Server.reading.open(book, 1)) fails e and e.kind is :not_found
      expect other.send(Server.reading.chapter_text(book, 1)) fails e and e.kind is :not_found
      expect other.send(Server.reading.shelf()).is_empty()
    }
  })
}

test "of five reactions that are sent at once, just one is saved" {
  play(() => {
    simulate(only: [], () => {
      (_, book, bo) = ann_and_bo()
      bo.send(Server.reading.open(book, 1))
      replies = tasks.map_index(5, i => bo.post_call(Server.reading.react(book, 1, 3, "{i}")))
      expect replies.count(reply => reply.status() == 200) == 1
      winner = replies.find_where(reply => reply.status() == 200) else never
      expect journal_of(bo, book).chapters[0].reaction?.guess == "{winner}"
    })
  })
}

test "a reaction that's sent again is saved, even if the server crashes or its disk fails" {
  play(() => {
    (_, book, bo) = ann_and_bo()
    bo.send(Server.reading.open(book, 1))
    (same_call, reacting) =
      (bo.with_header("idempotency-key", "first"), Server.reading.react(book, 1, 4, "Rain"))
    _ = simulate(() => same_call.post_call(reacting))
    same_call.send(reacting)
    expect journal_of(bo, book).chapters[0].reaction?.guess == "Rain"
  })
}
