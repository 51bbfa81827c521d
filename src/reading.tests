import tasks
import test_tabs { BrowserTab, css }
import server/scenarios { becomes_true, kill, start, wait }
import ./account { joined }
import ./chapters { Writing }
import ./helpers { add_book, code_of, journal_of, new_reader, read_on }
import ./invitations
import ./main { play }
import ./books
import ./quitting
import ./samples { ann_and_bo }

with scenarios

test "each chapter stays locked until the one before it has a reaction" {
  play(() => {
    (_, book, bo) = ann_and_bo()
    for number in 1..=3 {
      for locked in [-1, 0, number + 1, number + 2, Int.max_value()] {
        expect bo.send(Server.reading.open(book, locked)) fails e
          and e.kind is :forbidden | :not_found
      }

      expect bo.send(Server.reading.chapter_text(book, number)) fails e and e.kind is :forbidden
      expect bo.send(Server.reading.react(book, number, 3, "Early")) fails e
        and e.message == "Open chapter {number} first."

      bo.send(Server.reading.open(book, number))
      expect bo.send(Server.reading.chapter_text(book, number)) == "Text of {number}."
      expect journal_of(bo, book).chapters.size == number
      expect bo.send(Server.reading.open(book, number + 1)) fails _
      bo.send(Server.reading.react(book, number, 3, "Rain"))
    }
  })
}

test "a reaction can't be changed, even by joining again or after a restart" {
  play(() => {
    (ann, book, bo) = ann_and_bo()
    read_on(bo, book, [2])
    bo.send(Server.reading.open(book, each(1, 2)))
    kill()
    start([])
    bo.send(Server.invitations.join(book, code_of(ann, book)))
    expect bo.send(Server.reading.react(book, 1, 5, "Hindsight")) fails e
      and e.message == "You've already reacted to chapter 1, and that can't be changed."
    expect journal_of(bo, book).chapters[0].reaction?.interest == 2
  })
}

test "only the ending needs no guess, and only reacting to it finishes a book" {
  play(() => {
    (ann, book, bo) = ann_and_bo()
    read_on(bo, book, [3, 3])
    bo.send(Server.reading.open(book, 3))
    expect bo.send(Server.reading.react(book, 3, 4, " ")) fails e
      and e.message == "Make a guess, however wild."
    ann.send(Server.books.set_complete(book, true))
    expect journal_of(bo, book).bookmark.standing is :reading

    bo.send(Server.reading.react(book, 3, 4))
    expect journal_of(bo, book).bookmark.standing is :finished
    expect bo.send(Server.quitting.give_up(book, 3, :other)) fails e
      and e.message == "You've already finished this book."
    ann.send(Server.books.set_complete(book, false))
    expect journal_of(bo, book).bookmark.standing is :caught_up
  })
}

test "neither the author nor a stranger can read as a reader" {
  play(() => {
    (ann, book, _) = ann_and_bo()
    for other in [ann, joined("mal")] {
      expect other.send(Server.reading.open(book, 1)) fails e and e.kind is :not_found
      expect other.send(Server.reading.chapter_text(book, 1)) fails e and e.kind is :not_found
      expect other.send(Server.reading.shelf()).is_empty()
    }
  })
}

test "of five reactions that are sent at once, just one is saved" {
  play(() => {
    (_, book, bo) = ann_and_bo()
    bo.send(Server.reading.open(book, 1))
    simulate(only: [], () => {
      replies = tasks.map_index(5, i => bo.post_call(Server.reading.react(book, 1, 3, "{i}")))
      expect replies.count(reply => reply.status() == 200) == 1
      winner = replies.find_where(reply => reply.status() == 200) else never
      expect journal_of(bo, book).chapters[0].reaction?.guess == "{winner}"
    })
  })
}

test "a reaction that's sent again is saved, even if the server crashes or its disk fails" {
  play(() => {
    (_, book, bo) = ann_and_bo()
    bo.send(Server.reading.open(book, 1))
    (same_call, reacting) =
      (bo.with_header("idempotency-key", "first"), Server.reading.react(book, 1, 4, "Rain"))
    _ = simulate(() => same_call.post_call(reacting))
    same_call.send(reacting)
    expect journal_of(bo, book).chapters[0].reaction?.guess == "Rain"
  })
}

// ## Through the page

fn react_by_form(tab: BrowserTab, rating: Str, guess: Str) {
  tab.click(rating)
  tab.type("What do you think is coming?", guess)
  tab.click("Seal my reaction")
}

test "a reader works through a book, and their journal has what they said" with test_tabs {
  play(() => {
    (ann, book, bo) = ann_and_bo()
    ann.send(Server.books.set_complete(book, true))
    tab = bo.open_tab("/read/{book}")
    expect tab.is_visible("3 unopened chapters") and not tab.screen().contains("Part 1")
    tab.click("Open chapter 1")
    expect tab.is_visible("Text of 1.") and not tab.is_visible("Open chapter 2")
    react_by_form(tab, "Eager", " ")
    expect tab.is_visible("Make a guess, however wild.")
    react_by_form(tab, "Eager", "A wedding")
    expect not tab.is_visible("Seal my reaction")

    tab.click("Open chapter 2")
    expect tab.value("What do you think is coming?") == ""
    react_by_form(tab, "Drifting", "A funeral")
    tab.click("Open chapter 3")
    expect not tab.is_visible("What do you think is coming?")
    tab.click("Hooked")
    tab.type("A note to ann (optional)", "I cried.")
    tab.click("Seal my reaction")
    expect tab.is_visible("You've finished the book. Thank you for reading it.")
    expect not tab.is_visible("I'm giving up")

    tab.click("Tides")
    expect tab.texts(css(".rating")) == ["4 Eager", "2 Drifting", "5 Hooked"]
    expect tab.texts(css(".guess")) == ["A wedding", "A funeral"]
      and tab.is_visible("Note: I cried.")
  })
}

test "typing a locked chapter's address shows none of it" with test_tabs {
  play(() => {
    (_, book, bo) = ann_and_bo()
    read_on(bo, book, [3])
    tab = bo.open_tab("/read/{book}/1")
    tab.visit("/read/{book}/2")
    expect tab.is_visible("You haven't opened chapter 2 yet.")
    expect not tab.received_text().contains("Part 2") and not tab.received_text().contains("of 2.")
  })
}

test "a second device's reaction is refused, and it shows the one that was sealed" with test_tabs {
  play(() => {
    (_, book, bo) = ann_and_bo()
    bo.send(Server.reading.open(book, 1))
    (laptop, phone) =
      (bo.open_tab("/read/{book}/1"), bo.open_tab("/read/{book}/1", browser: "phone"))
    phone.set_network(:late_request(2s))
    react_by_form(phone, "Bored", "Second")
    react_by_form(laptop, "Hooked", "First")
    expect becomes_true(10s, () => phone.screen().contains("You've already reacted to chapter 1"))
    expect phone.texts(css(".sealed .guess")) == ["First"]
  })
}

test "a reaction whose reply is lost is sealed without a complaint" with test_tabs {
  play(() => {
    (_, book, bo) = ann_and_bo()
    tab = bo.open_tab("/read/{book}")
    tab.click("Open chapter 1")
    tab.set_network(each(:lost_request(1), :lost_reply(1), :repeat(5s)))
    react_by_form(tab, "Curious", "Rain")
    wait(45s)
    expect tab.is_visible("Open chapter 2") and not tab.screen().contains("already reacted")
  })
}

test "a chapter is set in paragraphs, with its italics and scene breaks" with test_tabs {
  play(() => {
    ann = joined("ann")
    book = add_book(ann)
    text = "She *knew* it.\n\n<b>Rain.</b>\n***\nSun."
    ann.send(Server.chapters.add(book, [Writing { title: "", text }]))
    tab = new_reader(ann, book, "bo").open_tab("/read/{book}")
    tab.click("Open chapter 1")
    expect tab.texts(css(".prose p")) == ["She knew it.", "<b>Rain.</b>", "Sun."]
    expect tab.texts(css(".prose em")) == ["knew"] and tab.count(css(".prose hr")) == 1
  })
}
