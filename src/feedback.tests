import test_tabs { css, role }
import server/scenarios { TestClient, becomes_true, wait }
import ./chapters { Writing }
import ./helpers {
  guess_of, mark_right, move_on, new_reader, read_on, revise, set_twist, start_round,
}
import ./main { play }
import ./reading
import ./books
import ./quitting
import ./samples { ann_and_bo }

with scenarios

fn marks_on(author: TestClient, book: Str, number: Int) -> List<Mark?> {
  author.send(Server.feedback.by_chapter(book))[number - 1].responses.map(it => it.mark)
}

test "only the author can read reactions or mark them, and only real guesses" {
  play(() => {
    (ann, book, bo) = ann_and_bo()
    read_on(bo, book, [3, 3])
    guess = guess_of(ann, book, "bo", 1)
    expect bo.send(Server.feedback.by_chapter(book)) fails e and e.kind is :not_found
    expect bo.send(Server.feedback.set_mark(guess, book, :right)) fails e and e.kind is :not_found
    expect bo.send(Server.feedback.mark_rest_wrong(book, [guess])) fails e and e.kind is :not_found

    marking_last = Server.feedback.set_mark(GuessId { ..guess, number: 3 }, book, :right)
    expect ann.send(marking_last) fails e and e.message == "There's no such guess to mark."
    ann.send(Server.books.set_complete(book, true))
    bo.send(Server.reading.open(book, 3))
    bo.send(Server.reading.react(book, 3, 5))
    expect ann.send(marking_last) fails e and e.message == "There's no such guess to mark."
  })
}

test "marking the rest as wrong leaves a guess that's just been marked, or has just come" {
  play(() => {
    (ann, book, bo) = ann_and_bo()
    for reader in [bo, new_reader(ann, book, "cy")] { read_on(reader, book, [3]) }
    shown = [guess_of(ann, book, "bo", 1), guess_of(ann, book, "cy", 1)]
    mark_right(ann, book, "bo", 1)
    read_on(new_reader(ann, book, "di"), book, [3])
    ann.send(Server.feedback.mark_rest_wrong(book, shown))
    expect marks_on(ann, book, 1) == [some(:right), some(:wrong), none]
  })
}

test "a reaction is to an earlier draft once the text has changed, but not the title" {
  play(() => {
    (ann, book, bo) = ann_and_bo()
    read_on(bo, book, [3])
    wait(1m)
    text = each("Text of 1.", "Rewritten")
    revise(ann, book, 1, Writing { title: "New", text })
    read_on(new_reader(ann, book, "cy"), book, [3])
    responses = ann.send(Server.feedback.by_chapter(book))[0].responses
    expect responses.map(it => it.is_to_earlier_draft) == [text == "Rewritten", false]
  })
}

test "guesses are too late from the twist's own chapter on" {
  play(() => {
    (ann, book, _) = ann_and_bo()
    set_twist(ann, book, 2)
    expect ann.send(Server.feedback.by_chapter(book)).map(it => it.is_too_late)
      == [false, true, true]
  })
}

// ## Through the page

test "the author marks guesses, and narrows them by mark, chapter and reader" with test_tabs {
  play(() => {
    (ann, book, bo) = ann_and_bo()
    cy = new_reader(ann, book, "cy")
    set_twist(ann, book, 3)
    read_on(bo, book, [4, 5, 1])
    read_on(cy, book, [2])
    cy.send(Server.quitting.give_up(book, 1, :confusing))
    tab = ann.open_tab("/books/{book}/reactions")
    expect tab.texts(role(:tab)) == ["All (5)", "To mark (3)", "Right (0)"]
    expect tab.texts(css(".rating")) == ["4 Eager", "2 Drifting", "5 Hooked", "1 Bored"]
    expect tab.texts(css(".group:has(.twist) h2")) == ["Chapter 3: Part 3"]

    tab.click("bo was right after chapter 1")
    tab.click("Mark the rest wrong in chapter 1")
    expect marks_on(ann, book, 1) == [some(:right), some(:wrong)]
    expect tab.texts(role(:tab)) == ["All (5)", "To mark (1)", "Right (1)"]
    tab.click("cy was wrong after chapter 1")
    tab.click("To mark (2)")
    expect tab.texts(css(".said strong")) == ["cy", "bo"]

    tab.click("All (5)")
    tab.type("Reader", "cy")
    expect tab.texts(css(".guess")) == ["Guess 1", "I'm lost"]
    tab.type("Chapter", "Chapter 2: Part 2")
    expect tab.is_visible("There are no reactions here yet.")
  })
}

test "a reaction appears on the author's screen as it's sealed" with test_tabs {
  play(() => {
    (ann, book, bo) = ann_and_bo()
    tab = ann.open_tab("/books/{book}/reactions")
    read_on(bo, book, [4])
    expect becomes_true(5s, () => tab.texts(css(".guess")) == ["Guess 1"])
  })
}

test "the spreadsheet has every reaction, and no cell that would run as a formula" with test_tabs {
  play(() => {
    (ann, book, bo) = ann_and_bo()
    set_twist(ann, book, 2)
    read_on(bo, book, [4])
    bo.send(Server.reading.open(book, 2))
    bo.send(Server.reading.react(book, 2, 2, "=1+1", "Hm"))
    bo.send(Server.quitting.give_up(book, 2, :confusing, "Sorry"))
    for number in 1..=2 { mark_right(ann, book, "bo", number) }
    tab = ann.open_tab("/books/{book}/reactions")
    tab.click("Download as a spreadsheet")
    expect tab.downloads()[0].text().replace("\"", "").lines()[1..] == [
      "1,Part 1,bo,4,Guess 1,right,,,,",
      "2,Part 2,bo,2,'=1+1,right, but too late,,Hm,,",
      "2,Part 2,bo,,,,I'm lost,Sorry,,",
    ]
  })
}

test "a quit from before a rewrite is labeled, and so are the spreadsheet's rows" with test_tabs {
  play(() => {
    (ann, book, bo) = ann_and_bo()
    read_on(bo, book, [1])
    bo.send(Server.quitting.give_up(book, 1, :confusing))
    wait(1m)
    revise(ann, book, 1, Writing { title: "Part 1", text: "Clearer" })
    cy = new_reader(ann, book, "cy")
    read_on(cy, book, [4])
    cy.send(Server.quitting.give_up(book, 1, :no_time))

    tab = ann.open_tab("/books/{book}/reactions")
    expect tab.texts(css(".said strong, .said .badge"))
      == ["bo", "Earlier draft", "cy", "bo", "Gave up here", "Earlier draft", "cy", "Gave up here"]
    tab.click("Download as a spreadsheet")
    expect tab.downloads()[0].text().lines().map(row => Text(row.split(',').list()[8]))
      == ["Draft", "earlier", "", "earlier", ""]
  })
}

test "a returning reader's reaction and quit have all their labels, in order" with test_tabs {
  set_time_limit(2m)
  play(() => {
    (ann, first, bo) = ann_and_bo()
    set_twist(ann, first, 3)
    bo.send(Server.reading.open(first, 1))
    second = start_round(ann, first)
    move_on(bo, ann, second)
    read_on(bo, second, [2])
    bo.send(Server.quitting.give_up(second, 1, :predictable, "Twins"))
    wait(1m)
    revise(ann, second, 1, Writing { title: "Part 1", text: "Clearer" })

    tab = ann.open_tab("/books/{second}/reactions")
    tab.click("bo was wrong after chapter 1")
    tab.click("bo's parting note was right")
    expect tab.texts(css("li:has(.rating) .badge")) == ["Returning", "Earlier draft"]
    expect tab.texts(css("li:has(.danger) .badge"))
      == ["Gave up here", "Returning", "Earlier draft"]
    tab.click("Download as a spreadsheet")
    expect tab.downloads()[0].text().trim_prefix("\u{feff}").lines() == [
      "Chapter,Title,Reader,Interest,Guess,Mark,Gave up because,Note,Draft,Returning",
      "1,Part 1,bo,2,Guess 1,wrong,,,earlier,Returning",
      "1,Part 1,bo,,,right,It's too predictable,Twins,earlier,Returning",
    ]
  })
}
