import calls { Edit }
import tasks
import test_tabs { css }
import server/scenarios { TestClient, becomes_true, kill }
import ./account { joined, signed_in }
import ./books { Details }
import ./chapters { Writing }
import ./feedback
import ./helpers {
  add_book, book_with_chapters, code_of, delete_round, heading_of, join_round, journal_of,
  mark_right, move_on, new_reader, read_on, set_removed, set_twist, start_round, titles,
}
import ./invitations
import ./main { play }
import ./reading
import ./readers
import ./samples { ann_and_bo, bo_returns, first_round, reshape_round, two_rounds }
import ./twists
import ./quitting
import ./results { Results }

with scenarios

test "a new round copies the book, but no readers, reactions, marks or link" {
  play(() => {
    (ann, first) = first_round()
    details = Details { title: "Low Tide", blurb: "A landlord has a secret." }
    _ = ann.send(
      Server.books.update(first, Edit.of(Details { title: "Tides", blurb: "" }, details))
    )
    is_complete = each(true, false)
    ann.send(Server.books.set_complete(first, is_complete))

    second = start_round(ann, first)
    book = ann.send(Server.books.one(second))
    expect (book.details, book.is_complete, book.reader_count) == (details, is_complete, 0)
    listed = ann.send(Server.chapters.list(second))
    expect listed.map(it => (it.heading, it.has_twist, it.is_opened))
      == ann.send(Server.chapters.list(first)).map(it => (it.heading, it.has_twist, false))
    expect ann.send(Server.chapters.one(second, listed[3].heading.id)).writing.text == "Text of D."
    expect ann.send(Server.twists.note(second)) == ann.send(Server.twists.note(first))
    expect ann.send(Server.invitations.current_code(second)) is none
    expect ann.send(Server.feedback.by_chapter(second)).all(it => it.responses.is_empty())
  })
}

test "starting, editing or deleting a round leaves the other as it was" {
  play(() => {
    (ann, first) = first_round()
    before = ann.send(Server.results.summary(first))
    second = start_round(ann, first)
    reshape_round(ann, second)
    expect titles(ann, second) == ["New B", "A", "N", "D"]
    expect ann.send(Server.results.summary(first)) == before
    expect signed_in("ed").send(Server.reading.chapter_text(first, 2)) == "Text of B."

    (gone, kept) = each((first, second), (second, first))
    shown = ann.send(Server.results.summary(kept))
    delete_round(ann, gone)
    expect ann.send(Server.results.summary(kept)) == shown
  })
}

test "only the author starts a round, only from the latest, and with a number that's new" {
  play(() => {
    (ann, first) = first_round()
    second = start_round(ann, first)
    reshape_round(ann, second)
    expect start_round(ann, first) fails e and e.message.contains("a later round")
    flo = new_reader(ann, second, "flo")
    expect start_round(flo, second) fails e and e.kind is :not_found
    expect flo.send(Server.rounds.list(second)) fails e and e.kind is :not_found

    third = start_round(ann, second)
    delete_round(ann, second)
    kill()
    scenarios.start([])
    expect start_round(ann, first) fails e and e.message.contains("a later round")
    delete_round(ann, third)
    fourth = start_round(ann, first)
    expect titles(ann, fourth) == ["A", "B", "C", "D"]
    expect ann.send(Server.rounds.list(first)) == Rounds {
      remaining: [Round { book_id: first, number: 1 }, Round { book_id: fourth, number: 4 }],
      next_number: 5,
    }
  })
}

test "of three calls at once to start the next round, one does" {
  play(() => {
    ann = joined("ann")
    book = book_with_chapters(ann, 2)
    replies = tasks.map_index(3, _ => ann.post_call(Server.rounds.start(book)))
    expect replies.count(reply => reply.contains("a later round")) == 2
    expect ann.send(Server.rounds.list(book)).remaining.map(it => it.number) == [1, 2]
  })
}

// ## Moving on

test "a reader who opens another round can only reread the last, and hasn't quit" {
  play(() => {
    (ann, first) = first_round()
    (second, ed) = (start_round(ann, first), signed_in("ed"))
    join_round(ed, ann, second)
    expect ed.send(Server.reading.open(second, 1)) fails e and e.code == "would_move_on"
    expect journal_of(ed, first).bookmark.standing is :reading
    move_on(ed, ann, second)
    if each(false, true) { delete_round(ann, second) }

    // Opening a chapter again doesn't bring him back.
    ed.send(Server.reading.open(first, 1, true))
    expect [1, 2].map(it => ed.send(Server.reading.chapter_text(first, it)))
      == ["Text of A.", "Text of B."]
    for call in [
      Server.reading.react(first, 2, 3, "Twins"),
      Server.quitting.give_up(first, 2, :other),
      Server.reading.open(first, 3, true),
    ] {
      expect ed.send(call) fails e and e.message.starts_with("You've moved on")
    }

    results = ann.send(Server.results.summary(first))
    expect results.standings == [:finished, :finished, :gave_up, :moved_on]
    expect results.chapters[0].ratings == [4, 5, 4, 5]
    expect results.chapters.map(it => (it.resting, it.quit)) == [(0, 0), (0, 1), (0, 0), (0, 0)]
  })
}

test "one who finished, gave up or was removed shows as that, but their part is over too" {
  play(() => {
    (ann, first) = first_round()
    second = start_round(ann, first)
    set_removed(ann, first, "ed", true)
    for name in ["bo", "di", "ed"] { move_on(signed_in(name), ann, second) }
    expect ann.send(Server.results.summary(first)).standings
      == [:finished, :finished, :gave_up, :removed]

    set_removed(ann, first, "ed", false)
    ann.send(Server.chapters.add(first, [Writing { title: "E", text: "More." }]))
    expect ann.send(Server.results.summary(first)).standings
      == [:moved_on, :reading, :gave_up, :moved_on]
    expect signed_in("bo").send(Server.reading.open(first, 5)) fails e and e.kind is :forbidden
  })
}

test "one who finished, gave up or was removed is asked before moving on too" {
  play(() => {
    (ann, first) = first_round()
    second = start_round(ann, first)
    set_removed(ann, first, "ed", true)
    for reader in ["bo", "di", "ed"].map(name => signed_in(name)) {
      join_round(reader, ann, second)
      expect reader.send(Server.reading.open(second, 1)) fails e and e.code == "would_move_on"
    }
  })
}

test "one who was caught up and moved on has finished, once that round is marked as complete" {
  play(() => {
    (ann, first) = first_round()
    ann.send(Server.books.set_complete(first, false))
    move_on(signed_in("bo"), ann, start_round(ann, first))
    expect ann.send(Server.results.summary(first)).standings[0] is :moved_on
    ann.send(Server.books.set_complete(first, true))
    expect ann.send(Server.results.summary(first)).standings[0] is :finished
  })
}

test "nobody is asked about leaving a round that they only joined, or that has been deleted" {
  play(() => {
    (ann, first) = first_round()
    (ivy, ed) = (new_reader(ann, first, "ivy"), signed_in("ed"))
    second = start_round(ann, first)
    for reader in [ivy, ed] { join_round(reader, ann, second) }
    ivy.send(Server.reading.open(second, 1))
    delete_round(ann, first)
    ed.send(Server.reading.open(second, 1))
  })
}

test "of two rounds that a reader opens at once, one has to be confirmed" {
  play(() => {
    ann = joined("ann")
    first = book_with_chapters(ann, 2)
    (both, ivy) = ([first, start_round(ann, first)], joined("ivy"))
    for book in both { join_round(ivy, ann, book) }
    replies = tasks.map_index(2, index => ivy.post_call(Server.reading.open(both[index], 1)))
    expect replies.count(reply => reply.contains("would_move_on")) == 1
    expect both.sum(book => journal_of(ivy, book).chapters.size) == 1
  })
}

// ## Returning readers

fn returning_names(author: TestClient, book: Str) -> List<Text> {
  author.send(Server.readers.list(book)).filter(it => it.is_returning).map(it => copy it.name)
}

test "a returning reader changes no figure in either round" {
  play(() => {
    (ann, first, second) = two_rounds()
    [earlier, later] = [first, second].map(it => ann.send(Server.results.summary(it))) else never
    bo_returns(ann, second)
    expect ann.send(Server.results.summary(second)) == Results { ..later, returning: 1 }
    expect ann.send(Server.results.summary(first)) == earlier
    bo = ann.send(Server.readers.list(first))[0]
    expect (bo.standing, bo.foresaw_after, bo.is_returning) == (:finished, some(1), false)
  })
}

test "a reader who opens a later round first is returning in the earlier one" {
  play(() => {
    (ann, first, second) = two_rounds()
    ivy = new_reader(ann, first, "ivy")
    join_round(ivy, ann, second)
    ivy.send(Server.reading.open(second, 1))
    move_on(ivy, ann, first)
    read_on(ivy, first, [1])
    expect returning_names(ann, first) == ["ivy"] and returning_names(ann, second).is_empty()
    expect ann.send(Server.results.summary(first)).chapters[0].ratings == [4, 5, 4, 5]
    expect ann.send(Server.results.summary(second)).standings.last() == :moved_on
    expect ivy.send(Server.reading.react(second, 1, 3, "Twins")) fails e and e.kind is :forbidden
  })
}

test "a reader is still returning once their round is deleted, but not in another book" {
  play(() => {
    (ann, first, second) = two_rounds()
    (third, other) = (start_round(ann, second), book_with_chapters(ann, 1))
    for book in [first, second] { delete_round(ann, book) }
    kill()
    scenarios.start([])
    for book in [third, other] {
      for name in ["ed", "flo"] { join_round(signed_in(name), ann, book) }
    }

    expect returning_names(ann, third) == ["ed", "flo"] and returning_names(ann, other).is_empty()
    delete_round(ann, third)  // The rules would refuse this if it left a trail behind.
  })
}

// ## Through the page

test "a returning reader is labeled wherever they're shown, and counted nowhere" with test_tabs {
  set_time_limit(2m)
  play(() => {
    (ann, _, second) = two_rounds()
    bo_returns(ann, second)
    tab = ann.open_tab("/books/{second}")
    expect tab.is_visible("1 returning reader is left out, having read another round first.")
    expect tab.texts(css(".stats dd")) == ["2", "1", "0", "0"]
    expect tab.has_text(css(".alert"), "6 guesses still to mark")

    tab.click("Readers")
    expect tab.texts(css("tr:has(.returning) a, tr:has(.returning) .foresight")) == ["bo", "–"]
    tab.click("Reactions")
    expect tab.is_visible("To mark (6)")
    expect tab.texts(css(".said:has(.returning) strong")) == ["bo", "bo", "bo"]
    tab.click("Download as a spreadsheet")
    expect tab.downloads()[0].text().lines()[1..].filter(row => row.contains("Returning")) == [
      "1,New B,bo,1,Guess 1,right,,,,Returning",
      "2,A,bo,1,Guess 2,,,,,Returning",
      "2,A,bo,,,,It's too predictable,,,Returning",
    ]

    tab.click("Shelf")
    expect tab.is_visible("Round 2 · 4 chapters · 3 readers · 1 returning")
  })
}

test "only a fresh reader's guess is still to mark, or gets a verdict" with test_tabs {
  set_time_limit(2m)
  play(() => {
    (ann, first, bo) = ann_and_bo()
    set_twist(ann, first, 3)
    bo.send(Server.reading.open(first, 1))
    second = start_round(ann, first)
    move_on(bo, ann, second)
    for reader in [bo, new_reader(ann, second, "cy")] {
      read_on(reader, second, [3, 3])
      reader.send(Server.reading.open(second, 3))
    }

    tab = ann.open_tab("/books/{second}/reactions")
    tab.click("cy was wrong after chapter 1")
    expect tab.is_visible("All (4)") and tab.is_visible("To mark (1)")
    tab.click("Results")
    expect tab.texts(css(".panel .alert"))
      == ["This may change, with 1 guess still to mark. Mark guesses"]
    tab.click("Compare rounds")
    expect tab.texts(css(".twist-line"))[1]
      == "The twist isn't obvious. This may change, with 1 guess still to mark."

    verdicts = css("tbody a, .foresight")
    tab.click("Readers")
    expect tab.texts(verdicts) == ["bo", "–", "cy", "Not marked yet"]
    mark_right(ann, second, "bo", 1)
    tab.reload()
    expect tab.texts(verdicts) == ["bo", "–", "cy", "Not marked yet"]
  })
}

test "a round with only returning readers says why it has no results" with test_tabs {
  set_time_limit(2m)
  play(() => {
    (ann, first) = first_round()
    second = start_round(ann, first)
    bo_returns(ann, second)
    join_round(signed_in("cy"), ann, second)
    tab = ann.open_tab("/books/{second}")
    expect tab.is_visible("The charts appear once a fresh reader opens chapter 1.")
    expect tab.is_visible("2 returning readers are left out, having read another round first.")
  })
}

test "a reader is asked before moving on, and a tab that was already open is refused"
    with test_tabs {
  set_time_limit(2m)
  play(() => {
    (ann, first) = first_round()
    (second, ed) = (start_round(ann, first), signed_in("ed"))
    join_round(ed, ann, second)
    (old_tab, tab) =
      (ed.open_tab("/read/{first}/2", browser: "phone"), ed.open_tab("/read/{second}"))
    tab.click("Open chapter 1")
    tab.click("Cancel")
    expect journal_of(ed, second).chapters.is_empty()

    old_tab.click("Eager")
    old_tab.type("What do you think is coming?", "Twins")
    old_tab.set_network(:offline)
    tab.click("Open chapter 1")
    tab.click("Move on")
    expect tab.is_visible("Round 2 · Chapter 1 of 4")
    old_tab.click("Seal my reaction")
    old_tab.set_network(:ok)
    notice = "You've moved on to another round, but you can still reread this one."
    expect becomes_true(1m, () => old_tab.is_visible(notice))
    expect old_tab.is_visible("Text of B.") and old_tab.count(css(".page button")) == 0
    expect journal_of(ed, first).chapters[1].reaction is none

    desk = ann.open_tab("/books/{first}")
    expect desk.texts(css(".stats dt")).last() == "Moved on"
    expect desk.texts(css(".stats dd")) == ["2", "0", "1", "0", "1"]
    expect desk.is_visible("Chapter 2: B. 2 read on, 0 still here, 1 gave up.")
    desk.click("Readers")
    expect desk.texts(css(".standing .badge")) == ["Finished", "Finished", "Gave up", "Moved on"]
  })
}

test "an author starts a round, moves between them, and deletes one" with test_tabs {
  set_time_limit(2m)
  play(() => {
    ann = joined("ann")
    first = book_with_chapters(ann, 2)
    tab = ann.open_tab("/books/{first}")
    tab.click("Start round 2")
    tab.click("Start it")
    second = ann.send(Server.rounds.list(first)).remaining[1].book_id
    expect tab.address().ends_with("/books/{second}/chapters")
    expect tab.texts(css(".round-bar a, .round-bar button"))
      == ["Round 1", "Round 2", "Compare rounds", "Start round 3"]
    expect tab.texts(css(".round-bar [aria-current]")) == ["Round 2"]

    tab.click("Shelf")
    expect tab.texts(css(".facts"))
      == ["Round 2 · 2 chapters · 0 readers", "Round 1 · 2 chapters · 0 readers"]
    tab.back()
    tab.click("Round 1")
    expect tab.texts(css(".round-bar [aria-current], .round-bar > a, .round-bar button"))
      == ["Round 1"]
    tab.click("Settings")
    tab.click("Delete round")
    expect tab.is_visible("Delete round 1 of Tides?")
    tab.click("Delete for good")
    expect tab.texts(css(".facts")) == ["Round 2 · 2 chapters · 0 readers"]
  })
}

test "a round that's over the allowance is refused with its message" with test_tabs {
  set_time_limit(2m)
  play(() => {
    lu = joined("lu")
    own = List.filled_by(50, _ => add_book(lu))
    tab = lu.open_tab("/books/{own[0]}")
    tab.click("Start round 2")
    tab.click("Start it")
    expect tab.screen().contains("You can have at most 50 books of your own.")
  })
}

test "what's typed in one round's chapter doesn't turn up in another's" with test_tabs {
  set_time_limit(2m)
  play(() => {
    ann = joined("ann")
    first = book_with_chapters(ann, 1)
    second = start_round(ann, first)
    id = heading_of(ann, first, 1).id
    tab = ann.open_tab("/books/{second}/chapters/edit/{id}")
    tab.type("Text", "Faster.")
    tab.click("Round 1")
    tab.visit("/books/{first}/chapters/edit/{id}")
    expect tab.value("Text") == "Text of 1."
  })
}

test "a reader sees the number of any round after the first" with test_tabs {
  set_time_limit(2m)
  play(() => {
    ann = joined("ann")
    first = book_with_chapters(ann, 2)
    second = start_round(ann, first)
    (book, label) = each((first, ""), (second, "Round 2 · "))
    tab = joined("bo").open_tab("/join/{book}/{code_of(ann, book)}")
    expect tab.is_visible("{label}by ann · 2 chapters so far")
    tab.click("Join as a reader")
    expect tab.is_visible("{label}by ann · 2 chapters so far")
    tab.click("Open chapter 1")
    expect tab.is_visible("{label}Chapter 1 of 2")
    tab.click("Shelf")
    expect tab.is_visible("{label}by ann")
  })
}
