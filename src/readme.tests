// README.md's example, played through the page. If you change one, change the other.
import test_tabs { BrowserTab, css, open_tab }
import server/scenarios
import ./account { join_by_form }
import ./main { play }

with scenarios

const manuscript = """
  Chapter 1: The Attic
  Mia rents a room from a landlord whom she has never met.
  Chapter 2: The Gardener
  Sam, the gardener, has a key to every door.
  Chapter 3: The Deed
  Sam is the landlord.
  """

fn join_as_reader(link: Str, name: Str) -> BrowserTab {
  tab = open_tab(
    "/join/{link.cut_text("/join/").1 else panic("that's no invitation")}",
    browser: name,
  )
  join_by_form(tab, name)
  tab.click("Join as a reader")
  tab
}

fn read_chapter(tab: BrowserTab, number: Int, rating: Str, guess: Str? = none) {
  tab.click("Open chapter {number}")
  tab.click(rating)
  if guess is some(words) { tab.type("What do you think is coming?", words) }
  tab.click("Seal my reaction")
}

test "the README's example ends with the headlines that it shows" with test_tabs {
  set_time_limit(2m)
  play(() => {
    ann = open_tab("/")
    join_by_form(ann, "Ann")
    ann.click("New book")
    ann.type("Title", "The Lodger")
    ann.click("Create book")
    ann.click("Paste a manuscript")
    ann.paste("Manuscript", manuscript)
    ann.click("Add 3 chapters")
    ann.type("Revealed in", "Chapter 3: The Deed")
    ann.type("What's the twist?", "Sam is the landlord")
    ann.click("Save twist")
    ann.click("The book is complete")
    ann.click("Readers")
    ann.click("Make an invitation link")

    bo = join_as_reader(ann.value("Invitation link"), "Bo")
    read_chapter(bo, 1, "Hooked", "A ghost")
    read_chapter(bo, 2, "Curious", "Sam is the landlord")
    read_chapter(bo, 3, "Eager")

    cy = join_as_reader(ann.value("Invitation link"), "Cy")
    read_chapter(cy, 1, "Eager", "She moves out")
    read_chapter(cy, 2, "Drifting", "Sam owns the house")
    cy.click("I'm giving up")
    cy.click("It's too predictable")
    cy.click("Give up for good")

    ann.click("Reactions")
    ann.click("Mark the rest wrong in chapter 1")
    for name in ["Bo", "Cy"] { ann.click("{name} was right after chapter 2") }
    ann.click("Results")
    expect ann.texts(css(".panel h2")) == [
      "Interest faded most in chapter 2",
      "1 reader gave up at chapter 2",
      "The twist was obvious by chapter 2",
    ]
  })
}
