import test_tabs { BrowserTab, css, role }
import server/scenarios { TestClient, served_routes, wait }
import ./account { joined }
import ./helpers { book_with_chapters, journal_of, new_reader, read_on, set_twist }
import ./main { play }
import ./reading
import ./feedback
import ./books
import ./samples { ann_and_bo }

with scenarios

// The claim in main.stet lets off all of this file's routes. If this fails, move the new export.
test "no route is served beside the one for giving up" {
  play(() => {
    paths = served_routes().map(((_, path)) => copy path)
    expect paths.filter(path => path.starts_with("/_calls/quitting/"))
      == ["/_calls/quitting/give_up"]
  })
}

test "giving up is final, and a screen that's behind can't do it" {
  play(() => {
    (_, book, bo) = ann_and_bo()
    expect bo.send(Server.quitting.give_up(book, 0, :other)) fails e and e.kind is :forbidden
    read_on(bo, book, [3])
    bo.send(Server.reading.open(book, 2))
    expect bo.send(Server.quitting.give_up(book, 1, :other)) fails e
      and e.message.contains("You're on chapter 2 now")

    bo.send(Server.quitting.give_up(book, 2, :too_slow))
    for call in [
      Server.reading.react(book, 2, 3, "Rain"),
      Server.reading.open(book, 3),
      Server.quitting.give_up(book, 2, :no_time),
    ] {
      expect bo.send(call) fails e and e.message.contains("that's final")
    }

    expect bo.send(Server.reading.chapter_text(book, 2)) == "Text of 2."
  })
}

test "a reader gives up partway through a chapter" with test_tabs {
  play(() => {
    (_, book, bo) = ann_and_bo()
    tab = bo.open_tab("/read/{book}")
    tab.click("Open chapter 1")
    tab.click("Give up here")
    tab.click("It's too slow")
    tab.click("Give up for good")
    expect tab.is_visible("You gave up at chapter 1. Thank you for being honest.")
    expect not tab.is_visible("Seal my reaction")
    tab.click("Tides")
    expect tab.texts(css(".guess")) == ["It's too slow"] and tab.is_visible("2 unopened chapters")
  })
}

test "the dialog and both buttons go once another device has opened the next chapter"
    with test_tabs {
  play(() => {
    (_, book, bo) = ann_and_bo()
    read_on(bo, book, [3])
    tab = bo.open_tab("/read/{book}/1")
    tab.click(each("Give up here", "I'm giving up"))
    expect tab.is_visible("Give up at chapter 1?")
    bo.send(Server.reading.open(book, 2))
    wait(5s)
    expect tab.is_visible("On to chapter 2") and tab.count(css(".page button")) == 0
    expect not tab.is_visible("Give up at chapter 1?")
  })
}

// ## Giving up with a reaction half typed

const guess_field = "What do you think is coming?"
const note_field = "A note to ann (optional)"
const parting_field = "Anything to add? (optional)"

// Returns Ann, her book, Bo, and his page at its first chapter.
fn bo_at_chapter_one() -> (TestClient, Text, TestClient, BrowserTab) {
  (ann, book, bo) = ann_and_bo()
  tab = bo.open_tab("/read/{book}")
  tab.click("Open chapter 1")
  (ann, book, bo, tab)
}

fn confirm(tab: BrowserTab) {
  tab.click("It's too slow")
  tab.click("Give up for good")
}

// Every guess and note that the author has been sent, with each parting note last in its chapter.
fn words_sent(author: TestClient, book: Str) -> List<Text> {
  author.send(Server.feedback.by_chapter(book)).flat_map(chapter => {
    chapter.responses.flat_map(it => [copy it.reaction.guess, copy it.reaction.comment])
      + chapter.farewells.map(it => copy it.quit.comment)
  })
}

fn has_no_notice(tab: BrowserTab) -> Bool {
  tab.texts(css("#notices")).all(it => it.is_blank()) and not tab.screen().contains("saved")
}

test "a parting note starts with the guess and the note that weren't sealed" with test_tabs {
  set_time_limit(2m)
  play(() => {
    ann = joined("ann")
    book = book_with_chapters(ann, 6)
    set_twist(ann, book, 5)
    bo = new_reader(ann, book, "bo")
    read_on(bo, book, [3])
    tab = bo.open_tab("/read/{book}")
    tab.click("Open chapter 2")
    tab.click("Drifting")
    tab.type(guess_field, "He is her twin")
    tab.type(note_field, "The kitchen scene drags")
    tab.click("I'm giving up")
    expect tab.value(parting_field) == "He is her twin\nThe kitchen scene drags"

    tab.click("Keep reading")
    expect tab.is_checked("Drifting") and tab.value(guess_field) == "He is her twin"
    expect tab.value(note_field) == "The kitchen scene drags"

    tab.type(guess_field, "He is her brother")
    tab.click("Give up here")
    confirm(tab)
    expect tab.is_visible("You gave up at chapter 2. Thank you for being honest.")
    expect has_no_notice(tab)
    second = ann.send(Server.feedback.by_chapter(book))[1]
    expect second.responses.is_empty()
    expect second.farewells.map(it => copy it.quit.comment)
      == ["He is her brother\nThe kitchen scene drags"]

    anns = ann.open_tab("/books/{book}/reactions")
    anns.click("bo's parting note was right")
    anns.click("Readers")
    expect anns.is_visible("After chapter 1")
  })
}

fn hints(tab: BrowserTab) -> List<Text> { tab.texts(css("dialog small")) }

test "at the ending, a parting note has a hint once it starts with his note" with test_tabs {
  set_time_limit(2m)
  play(() => {
    ann = joined("ann")
    book = book_with_chapters(ann, 2)
    ann.send(Server.books.set_complete(book, true))
    bo = new_reader(ann, book, "bo")
    read_on(bo, book, [3])
    tab = bo.open_tab("/read/{book}")
    tab.click("Open chapter 2")
    expect not tab.is_visible(guess_field)
    tab.click("Give up here")
    expect tab.value(parting_field) == "" and hints(tab).is_empty()

    tab.click("Keep reading")
    tab.type(note_field, "I saw it coming")
    tab.click("I'm giving up")
    expect tab.value(parting_field) == "I saw it coming"
    expect hints(tab) == ["This starts as what you had typed. Change it as you like."]
    confirm(tab)

    anns = ann.open_tab("/books/{book}")
    expect anns.texts(css(".panel h2"))[1] == "1 reader gave up at chapter 2"
    expect anns.texts(css(".stats :is(dt, dd)"))[..2] == ["Finished", "0"]
  })
}

test "a reader who is caught up gives up with an empty note, which has no button" with test_tabs {
  set_time_limit(2m)
  play(() => {
    ann = joined("ann")
    book = book_with_chapters(ann, 1)
    tab = new_reader(ann, book, "bo").open_tab("/read/{book}")
    tab.click("Open chapter 1")
    tab.click("Curious")
    tab.type(guess_field, "Twins")
    tab.click("Seal my reaction")
    expect tab.is_visible("You're caught up. ann has more to come.")
    tab.click("I'm giving up")
    expect tab.value(parting_field) == "" and hints(tab).is_empty()
    tab.click("I don't have the time")
    tab.click("Give up for good")

    anns = ann.open_tab("/books/{book}/reactions")
    expect anns.texts(css(".group li :is(.guess, .badge, button)"))
      == ["Twins", "Right", "Wrong", "Gave up here", "I don't have the time"]
  })
}

test "a reader who clears her parting note sends none of its words" with test_tabs {
  play(() => {
    (ann, book, _, tab) = bo_at_chapter_one()
    tab.type(note_field, "I can't stand him")
    tab.click("I'm giving up")
    expect tab.value(parting_field) == "I can't stand him"
    tab.type(parting_field, "")
    confirm(tab)
    expect words_sent(ann, book) == [""] and has_no_notice(tab)
  })
}

test "a parting note that starts too long is refused until it's shortened" with test_tabs {
  play(() => {
    (ann, book, bo, tab) = bo_at_chapter_one()
    (guess, note) = ("g".repeat(1_500), "n".repeat(1_500))
    tab.paste(guess_field, guess)
    tab.paste(note_field, note)
    tab.click("I'm giving up")
    confirm(tab)
    expect tab.has_text(role(:dialog), "Keep this to 2,000 characters.")
    expect tab.value(parting_field) == "{guess}\n{note}"
    expect journal_of(bo, book).bookmark.standing is :reading

    shortened = "{guess}\n{note[..499]}"
    tab.type(parting_field, "")
    tab.paste(parting_field, shortened)
    tab.click("Give up for good")
    expect words_sent(ann, book) == [shortened] and has_no_notice(tab)
  })
}

type Words = blank | spaces | few | lines

fn text_of(words: Words, label: Str) -> Text {
  match words {
    :blank => ""
    :spaces => "  "
    :few => "{label}!"
    :lines => "{label},\nand more"
  }
}

type Step =
  | guess(Words)
  | note(Words)
  | seal
  | read_on
  | think_again(Words?)  // He opens the dialog, may rewrite its note, and closes it.
  | reload
  | visit_journal

type Steps = List<Step> where it.size <= 8

// What Bo has typed under his chapter, and all that he has confirmed.
type Desk { guess: Text = "", note: Text = "", is_sealed: Bool = false, confirmed: List<Text> = [] }

fn Desk.parting_note(self) -> Text {
  if @guess.is_blank() and @note.is_blank() { return "" }
  if @guess.is_blank() { @note } else if @note.is_blank() { @guess } else { "{@guess}\n{@note}" }
}

fn Desk.play(edit self, tab: BrowserTab, step: Step, label: Str) {
  match step {
    :guess(words) if not @is_sealed => {
      @guess = text_of(words, "Guess {label}")
      tab.type(guess_field, @guess)
    }
    :note(words) if not @is_sealed => {
      @note = text_of(words, "Note {label}")
      tab.type(note_field, @note)
    }
    :seal if not @guess.is_blank() => {
      tab.click("Curious")
      tab.click("Seal my reaction")
      self = Desk { is_sealed: true, confirmed: @confirmed + [@guess, @note] }
    }
    :read_on if @is_sealed => {
      tab.click(css(".onward .primary"))
      @is_sealed = false
    }
    :think_again(rewritten) => {
      tab.click("Give up here")
      expect tab.value(parting_field) == @parting_note()
      if rewritten is some(words) { tab.type(parting_field, text_of(words, "Unsent {label}")) }
      tab.click("Keep reading")
    }
    :reload => tab.reload()
    :visit_journal => {
      tab.click("Tides")
      tab.back()
    }
    else => {}
  }
}

test "a reader is offered all that he hasn't sealed, and the author gets just what he confirmed" (
  steps: Steps,
  rewritten: Words?,
) with test_tabs {
  set_time_limit(2m)
  play(() => {
    ann = joined("ann")
    book = book_with_chapters(ann, 4)
    tab = new_reader(ann, book, "bo").open_tab("/read/{book}")
    tab.click("Open chapter 1")
    var desk = Desk {}
    for index, step in [Step.guess(:few)] + steps {
      desk.play(tab, step, "{index}")
      if desk.is_sealed { continue }
      expect tab.value(guess_field) == desk.guess and tab.value(note_field) == desk.note
    }

    tab.click("I'm giving up")
    expect tab.value(parting_field) == desk.parting_note()
    expect words_sent(ann, book) == desk.confirmed
    if rewritten is some(words) { tab.type(parting_field, text_of(words, "Goodbye")) }
    confirmed = desk.confirmed + [tab.value(parting_field)]
    confirm(tab)
    expect words_sent(ann, book) == confirmed and has_no_notice(tab)
    tab.reload()
    expect has_no_notice(tab)
  })
}

test "a reader who has given up sees no notice, whatever the network did" with test_tabs {
  play(() => {
    (ann, book, _, tab) = bo_at_chapter_one()
    tab.type(guess_field, "Twins")
    tab.click("I'm giving up")
    tab.type(parting_field, "Twins, surely")
    tab.set_network(each(:lost_request(1), :lost_reply(1), :late_request(5s), :repeat(5s)))
    confirm(tab)
    wait(45s)
    expect words_sent(ann, book) == ["Twins, surely"] and has_no_notice(tab)
    expect not tab.is_visible("Seal my reaction")
  })
}

test "nor does he still see one about a parting note that a reload interrupted" with test_tabs {
  play(() => {
    (ann, book, _, tab) = bo_at_chapter_one()
    tab.type(guess_field, "Twins")
    tab.click("I'm giving up")
    tab.type(parting_field, "Unsent")
    tab.reload()
    expect not has_no_notice(tab)
    tab.click("I'm giving up")
    confirm(tab)
    expect words_sent(ann, book) == ["Twins"] and has_no_notice(tab)
  })
}

test "if giving up fails, his reaction is still as he typed it" with test_tabs {
  play(() => {
    (ann, book, _, tab) = bo_at_chapter_one()
    tab.click("Eager")
    tab.type(guess_field, "Twins")
    tab.click("I'm giving up")
    tab.set_network(:offline)
    confirm(tab)
    wait(1m)
    tab.set_network(:ok)
    tab.click("Keep reading")
    if each(false, true) { tab.reload() }
    expect tab.is_checked("Eager") and tab.value(guess_field) == "Twins"
    expect words_sent(ann, book).is_empty()
  })
}

test "typing that another device has cut short is quoted, and isn't sent" with test_tabs {
  play(() => {
    (ann, book, bo, tab) = bo_at_chapter_one()
    tab.type(guess_field, "Twins")
    if each(false, true) {
      tab.click("I'm giving up")
      tab.click("Keep reading")
    }

    bo.send(
      each(Server.reading.react(book, 1, 3, "Rain"), Server.quitting.give_up(book, 1, :other))
    )
    wait(5s)
    expect tab.has_text(css("#notices"), "Twins") and not words_sent(ann, book).has("Twins")
  })
}
