import test_tabs { BrowserTab, css, role }
import server/scenarios { TestClient, served_routes, wait }
import ./account { joined }
import ./chapters { book_with_chapters }
import ./invitations { new_reader }
import ./main { play }
import ./reading { ann_and_bo, journal_of, read_on }
import ./twists { set_twist }
import ./feedback

with scenarios

// The claim in main.stet lets off all of this file's routes. If this fails, move the new export.
test "no route is served beside the one for giving up" {
  play(() => {
    paths = served_routes().map(((_, path)) => copy path)
    expect paths.filter(path => path.starts_with("/_calls/quitting/"))
      == ["/_calls/quitting/give_up"]
  })
}

// ## Giving up with a reaction half typed

const guess_field = "What do you think is coming?"
const note_field = "A note to ann (optional)"
const parting_field = "Anything to add? (optional)"

// Returns Ann, her book, Bo, and his page at its first chapter.
fn bo_at_chapter_one() -> (TestClient, Text, TestClient, BrowserTab) {
  (ann, book, bo) = ann_and_bo()
  tab = bo.open_tab("/read/{book}")
  tab.click("Open chapter 1")
  (ann, book, bo, tab)
}

fn confirm(tab: BrowserTab) {
  tab.click("It's too slow")
  tab.click("Give up for good")
}

// Every guess and note that the author has been sent, with each parting note last in its chapter.
fn words_sent(author: TestClient, book: Str) -> List<Text> {
  author.send(Server.feedback.by_chapter(book)).flat_map(chapter => {
    chapter.responses.flat_map(it => [copy it.reaction.guess, copy it.reaction.comment])
      + chapter.farewells.map(it => copy it.quit.comment)
  })
}

fn has_no_notice(tab: BrowserTab) -> Bool {
  tab.texts(css("#notices")).all(it => it.is_blank()) and not tab.screen().contains("saved")
}

test "a parting note starts with the guess and the note that weren't sealed" with test_tabs {
  play(() => {
    ann = joined("ann")
    book = book_with_chapters(ann, 6)
    set_twist(ann, book, 5)
    bo = new_reader(ann, book, "bo")
    read_on(bo, book, [3])
    tab = bo.open_tab("/read/{book}")
    tab.click("Open chapter 2")
    tab.click("Drifting")
    tab.type(guess_field, "He is her twin")
    tab.type(note_field, "The kitchen scene drags")
    tab.click("I'm giving up")
    expect tab.value(parting_field) == "He is her twin\nThe kitchen scene drags"

    tab.click("Keep reading")
    expect tab.is_checked("Drifting") and tab.value(guess_field) == "He is her twin"
    expect tab.value(note_field) == "The kitchen scene drags"

    tab.type(guess_field, "He is her brother")
    tab.click("Give up here")
    confirm(tab)
    expect tab.is_visible("You gave up at chapter 2. Thank you for being honest.")
    expect has_no_notice(tab)
    second = ann.send(Server.feedback.by_chapter(book))[1]
    expect second.responses.is_empty()
    expect second.farewells.map(it => copy it.quit.comment)
      == ["He is her brother\nThe kitchen scene drags"]

    anns = ann.open_tab("/books/{book}/reactions")
    anns.click("bo's parting note was right")
    anns.click("Readers")
    expect anns.is_visible("After chapter 1")
  })
}

test "a reader who clears her parting note sends none of its words" with test_tabs {
  play(() => {
    (ann, book, _, tab) = bo_at_chapter_one()
    tab.type(note_field, "I can't stand him")
    tab.click("I'm giving up")
    expect tab.value(parting_field) == "I can't stand him"
    tab.type(parting_field, "")
    confirm(tab)
    expect words_sent(ann, book) == [""] and has_no_notice(tab)
  })
}

test "a parting note that starts too long is refused until it's shortened" with test_tabs {
  play(() => {
    (ann, book, bo, tab) = bo_at_chapter_one()
    (guess, note) = ("g".repeat(1_500), "n".repeat(1_500))
    tab.paste(guess_field, guess)
    tab.paste(note_field, note)
    tab.click("I'm giving up")
    confirm(tab)
    expect tab.has_text(role(:dialog), "Keep this to 2,000 characters.")
    expect tab.value(parting_field) == "{guess}\n{note}"
    expect journal_of(bo, book).bookmark.standing is :reading

    shortened = "{guess}\n{note[..499]}"
    tab.type(parting_field, "")
    tab.paste(parting_field, shortened)
    tab.click("Give up for good")
    expect words_sent(ann, book) == [shortened] and has_no_notice(tab)
  })
}
