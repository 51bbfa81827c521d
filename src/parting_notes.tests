// The author's marks on the notes that readers leave on giving up.
import tasks
import test_tabs { BrowserTab, css, role }
import server/scenarios { TestClient, kill, start }
import ./account { joined, signed_in }
import ./feedback
import ./helpers {
  book_with_chapters, delete_round, guess_of, mark_note_right, mark_right, move_on, new_reader,
  note_of, read_on, set_twist, start_round,
}
import ./main { play }
import ./reading
import ./results { TwistResult }
import ./books
import ./comparison
import ./quitting
import ./readers

with scenarios

// The reader reacts to some chapters, and gives up with `opened` as the last that they opened.
fn leave_note(reader: TestClient, book: Str, reacted: Size, opened: Int, note: Str) {
  read_on(reader, book, List.filled(reacted, 3))
  reader.send(Server.reading.open(book, opened))
  reader.send(Server.quitting.give_up(book, opened, :predictable, note))
}

// Returns Ann and her complete book of six chapters, whose twist is in the fifth. Bo has finished,
// and his guess after chapter 2 is marked as right. Cy reacted to two chapters and Di to three, and
// both gave up at the third. Every other guess before the twist is marked as wrong.
fn predictable_book() -> (TestClient, Text) {
  ann = joined("ann")
  book = book_with_chapters(ann, 6)
  ann.send(Server.books.set_complete(book, true))
  set_twist(ann, book, 5)
  read_on(new_reader(ann, book, "bo"), book, [3; 6])
  leave_note(new_reader(ann, book, "cy"), book, 2, 3, "He's her twin")
  leave_note(new_reader(ann, book, "di"), book, 3, 3, "The twin, obviously")
  mark_right(ann, book, "bo", 2)
  for chapter in ann.send(Server.feedback.by_chapter(book))[..4] {
    guesses = chapter.responses.map(it => guess_of(ann, book, it.reader, chapter.number))
    ann.send(Server.feedback.mark_rest_wrong(book, guesses))
  }

  (ann, book)
}

fn farewells(author: TestClient, book: Str) -> List<feedback.Farewell> {
  author.send(Server.feedback.by_chapter(book)).flat_map(it => copy it.farewells)
}

fn marked_names(author: TestClient, book: Str) -> List<Text> {
  farewells(author, book).filter(it => it.is_right).map(it => copy it.reader)
}

test "a note's mark lasts until it's taken away, and changes nothing that its reader said" {
  play(() => {
    (ann, book) = predictable_book()
    before = ann.send(Server.feedback.by_chapter(book))
    expect marked_names(ann, book).is_empty()

    mark_note_right(ann, book, "cy")
    kill()
    start([])
    var expected = copy before
    expected[2].farewells[0].is_right = true
    expect ann.send(Server.feedback.by_chapter(book)) == expected

    ann.send(Server.feedback.mark_note(note_of(ann, book, "cy"), false))
    expect ann.send(Server.feedback.by_chapter(book)) == before
    delete_round(ann, book)  // The rules would refuse this if it left a mark behind.
  })
}

test "only the author marks a note, and only one with words, from a reader who reacted" {
  play(() => {
    (ann, book) = predictable_book()
    leave_note(new_reader(ann, book, "ed"), book, 1, 1, "   ")
    leave_note(new_reader(ann, book, "flo"), book, 0, 1, "Twins again?")
    expect farewells(ann, book).filter(it => it.can_be_marked).map(it => copy it.reader)
      == ["cy", "di"]

    for name in ["ed", "bo"] {
      expect mark_note_right(ann, book, name) fails e
        and e.message == "There's no such note to mark."
    }

    expect mark_note_right(ann, book, "flo") fails e and e.message.contains("reacted to no chapter")
    for name in ["cy", "bo", "admin"] {
      marking = Server.feedback.mark_note(note_of(ann, book, "cy"), true)
      expect signed_in(name).send(marking) fails e and e.kind is :not_found
    }

    expect marked_names(ann, book).is_empty()
  })
}

test "notes that are marked at the same time all keep their marks" {
  play(() => {
    (ann, book) = predictable_book()
    notes = ["cy", "di", "cy"].map(name => note_of(ann, book, name))
    _ = tasks.map_index(3, index => ann.post_call(Server.feedback.mark_note(notes[index], true)))
    expect marked_names(ann, book) == ["cy", "di"]
  })
}

// ## What a marked note counts for

fn twist_of(author: TestClient, book: Str) -> TwistResult {
  author.send(Server.results.summary(book)).twist else panic("the book has no twist")
}

// The first three bars of the twist's chart.
fn chart(author: TestClient, book: Str) -> List<Text> {
  author.send(Server.results.summary(book)).chapters[..3]
    .map(it => "{it.knew_twist else panic("the twist is out")} of {it.ratings.size}")
}

fn foresight(author: TestClient, book: Str) -> List<Int?> {
  author.send(Server.readers.list(book)).map(it => it.foresaw_after)
}

test "a marked note is a right guess after its reader's last reaction, and a reader counts once" {
  play(() => {
    (ann, book) = predictable_book()
    expect ann.send(Server.results.summary(book)).unmarked == 0
    expect twist_of(ann, book)
      == TwistResult { number: 5, foresaw: 1, surprised: 0, obvious_by: none }

    mark_note_right(ann, book, "cy")
    expect foresight(ann, book) == [some(2), some(2), none]
    expect twist_of(ann, book) == TwistResult { number: 5, foresaw: 2, surprised: 0, obvious_by: 2 }
    expect chart(ann, book) == ["0 of 3", "2 of 3", "1 of 2"]
    expect ann.send(Server.results.summary(book)).chapters.map(it => it.quit) == [0, 0, 2, 0, 0, 0]

    mark_note_right(ann, book, "di")
    expect foresight(ann, book) == [some(2), some(2), some(3)] and twist_of(ann, book).foresaw == 3
    expect chart(ann, book) == ["0 of 3", "2 of 3", "2 of 2"]
    mark_right(ann, book, "di", 1)
    expect foresight(ann, book) == [some(2), some(2), some(1)] and twist_of(ann, book).foresaw == 3
    expect chart(ann, book) == ["1 of 3", "3 of 3", "2 of 2"]

    before = ann.send(Server.results.summary(book))
    kill()
    start([])
    expect ann.send(Server.results.summary(book)) == before
    ann.send(Server.feedback.mark_note(note_of(ann, book, "cy"), false))
    expect twist_of(ann, book).foresaw == 2 and chart(ann, book) == ["1 of 3", "2 of 3", "2 of 2"]
  })
}

test "a note from a reader who has opened the twist's chapter is too late, unless the twist moves" {
  play(() => {
    (ann, book) = predictable_book()
    reacted = each(Size(4), Size(5))
    leave_note(new_reader(ann, book, "ed"), book, reacted, 5, "Twins? Really?")
    before = ann.send(Server.results.summary(book))
    mark_note_right(ann, book, "ed")
    expect ann.send(Server.results.summary(book)) == before and foresight(ann, book)[3] is none

    set_twist(ann, book, 6)
    expect foresight(ann, book)[3] == reacted and twist_of(ann, book).foresaw == 2
  })
}

test "a comparison counts a fresh reader's note, and not a returning reader's" {
  play(() => {
    (ann, first) = predictable_book()
    mark_note_right(ann, first, "di")
    mark_right(ann, first, "di", 1)
    (second, cy) = (start_round(ann, first), signed_in("cy"))
    leave_note(new_reader(ann, second, "gus"), second, 1, 2, "Twins")
    move_on(cy, ann, second)
    leave_note(cy, second, 1, 2, "Still twins")
    for name in ["gus", "cy"] { mark_note_right(ann, second, name) }

    expect marked_names(ann, second) == ["cy", "gus"] and marked_names(ann, first) == ["di"]
    expect foresight(ann, second) == [none, some(1)]
    compared = ann.send(Server.comparison.with_earlier(second))
    expect compared.earlier.results.twist?.foresaw == 2
    expect compared.later.results.twist?.foresaw == 1
  })
}

// ## Through the page

// Downloads the spreadsheet, and returns its rows for those who gave up.
fn quit_rows(tab: BrowserTab) -> List<Text> {
  tab.click("Download as a spreadsheet")
  sheet = tab.downloads().last()?.text() else panic("nothing was downloaded")
  sheet.replace("\"", "").lines().filter(row => row.contains("predictable")).map(row => Text(row))
}

test "the author marks a note, finds it under Right, and takes the mark away" with test_tabs {
  set_time_limit(2m)
  play(() => {
    (ann, book) = predictable_book()
    journal = signed_in("cy").open_tab("/read/{book}", browser: "phone")
    cy_saw = journal.screen()
    tab = ann.open_tab("/books/{book}/reactions")
    expect tab.texts(role(:tab)) == ["All (13)", "To mark (0)", "Right (1)"]
    expect tab.texts(css("li:has(.danger) button")) == ["Right", "Right"]

    button = "cy's parting note was right"
    tab.click(button)
    expect tab.attribute(button, "aria-pressed") == "true"
    expect tab.texts(role(:tab)) == ["All (13)", "To mark (0)", "Right (2)"]
    tab.click("Right (2)")
    expect tab.texts(css(".group h2, .said strong, .comment"))
      == ["Chapter 2: Part 2", "bo", "Chapter 3: Part 3", "cy", "Note: He's her twin"]
    expect quit_rows(tab) == [
      "3,Part 3,cy,,,right,It's too predictable,He's her twin,,",
      "3,Part 3,di,,,,It's too predictable,The twin, obviously,,",
    ]
    journal.reload()
    expect journal.screen() == cy_saw

    tab.click(button)
    expect tab.texts(role(:tab)) == ["All (13)", "To mark (0)", "Right (1)"]
    expect quit_rows(tab)[0] == "3,Part 3,cy,,,,It's too predictable,He's her twin,,"
  })
}

test "the results and the table of readers follow a marked note" with test_tabs {
  set_time_limit(2m)
  play(() => {
    (ann, book) = predictable_book()
    tab = ann.open_tab("/books/{book}/reactions")
    tab.click("cy's parting note was right")
    tab.click("Readers")
    expect tab.texts(css(".standing .badge")) == ["Finished", "Gave up", "Gave up"]
    expect tab.texts(css(".foresight")) == ["After chapter 2", "After chapter 2", "–"]
    tab.click("Results")
    expect tab.texts(css(".panel h2"))[1..]
      == ["2 readers gave up at chapter 3", "The twist was obvious by chapter 2"]
    expect tab.texts(css("b.knew")) == ["0/3", "2/3", "1/2", "1/1"]
    expect tab.is_visible(
      "2 readers guessed it before opening chapter 5, and 0 got there without guessing it."
    )
  })
}

test "a note is never still to mark, and one that can't be marked has no button" with test_tabs {
  set_time_limit(2m)
  play(() => {
    (ann, book) = predictable_book()
    leave_note(new_reader(ann, book, "ed"), book, 1, 1, "   ")
    leave_note(new_reader(ann, book, "flo"), book, 0, 1, "Twins again?")
    leave_note(new_reader(ann, book, "gus"), book, 1, 1, "Twins")
    tab = ann.open_tab("/books/{book}/reactions?chapter=1")
    expect tab.texts(css("li:has(.danger) strong")) == ["ed", "flo", "gus"]
    expect tab.texts(css("li:has(.danger):has(button) strong")) == ["gus"]
    expect tab.texts(role(:tab)) == ["All (8)", "To mark (2)", "Right (0)"]

    tab.click("Mark the rest wrong in chapter 1")
    expect marked_names(ann, book).is_empty()
    tab.click("gus's parting note was right")
    expect tab.texts(role(:tab)) == ["All (8)", "To mark (0)", "Right (1)"]
  })
}

test "a marked note from the twist's chapter is shown as too late" with test_tabs {
  set_time_limit(2m)
  play(() => {
    (ann, book) = predictable_book()
    leave_note(new_reader(ann, book, "ed"), book, 4, 5, "Twins?")
    tab = ann.open_tab("/books/{book}/reactions?chapter=5")
    tab.click("ed's parting note was right")
    expect tab.is_visible("Twist is out, so these guesses don't count")
    expect quit_rows(tab)[2] == "5,Part 5,ed,,,right, but too late,It's too predictable,Twins?,,"
  })
}
