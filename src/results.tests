import test_tabs { BrowserTab, css }
import server/scenarios { becomes_true, wait }
import ./account { joined, signed_in }
import ./helpers { book_with_chapters, new_reader, read_on, set_twist }
import ./main { play }
import ./reading
import ./quitting
import ./samples { ann_and_bo, tested_book }

with scenarios

test "the results match figures that were worked out by hand" {
  play(() => {
    (ann, book) = tested_book()
    results = ann.send(Server.results.summary(book))
    expect results.standings == [:finished, :finished, :reading, :gave_up, :reading, :not_started]
    expect results.chapters.map(it => it.ratings.sum()) == [21, 15, 7, 14, 9]
    expect results.chapters.map(it => (it.read_past, it.resting, it.quit))
      == [(4, 1, 0), (4, 0, 0), (3, 0, 1), (3, 0, 0), (2, 1, 0)]
    expect results.chapters.map(it => it.knew_twist) == [some(1), some(1), some(2), none, none]
    expect results.biggest_drop == 3 and results.unmarked == 9
    expect results.twist == TwistResult { number: 4, foresaw: 3, surprised: 1, obvious_by: 3 }
  })
}

test "moving the twist earlier turns later right guesses into hindsight" {
  play(() => {
    (ann, book) = tested_book()
    set_twist(ann, book, 2)
    expect ann.send(Server.results.summary(book)).twist
      == TwistResult { number: 2, foresaw: 1, surprised: 4, obvious_by: none }
  })
}

test "readers who go quiet for weeks still haven't quit" {
  play(() => {
    (ann, book) = tested_book()
    before = ann.send(Server.results.summary(book))
    wait(24h * 45)
    expect signed_in("ann").send(Server.results.summary(book)) == before
  })
}

// ## Through the page

// The inline style of a mark in one chapter's column, without its spaces.
fn style_of(tab: BrowserTab, chart: Str, number: Int, mark: Str) -> Text {
  style = tab.attribute(css("{chart} a:nth-of-type({number}) {mark}"), "style") else ""
  style.replace(" ", "").replace(";", "")
}

test "the charts draw the figures that were worked out by hand" with test_tabs {
  set_time_limit(2m)
  play(() => {
    (ann, book) = tested_book()
    tab = ann.open_tab("/books/{book}")
    expect tab.texts(css(".stats dd")) == ["2", "2", "1", "1"]
    expect tab.texts(css(".panel h2")) == [
      "Interest faded most in chapter 3",
      "1 reader gave up at chapter 3",
      "The twist was obvious by chapter 3",
    ]
    expect tab.is_visible("The 3 readers who rated it gave it 2.0 less than chapter 2, on average.")
    expect tab.is_visible(
      "3 readers guessed it before opening chapter 4, and 1 got there without guessing it."
    )
    expect tab.has_text(css(".alert"), "9 guesses still to mark")

    expect tab.texts(css(".average")) == ["4.2", "3.8", "2.3", "4.7", "4.5"]
    expect tab.attribute(css("polyline"), "points") == "0.5,20.0 1.5,31.3 2.5,66.7 3.5,8.3 4.5,12.5"
    expect style_of(tab, ".interest", 3, ".average.drop") == "bottom:33.3%"
    expect tab.count(css(".interest a:nth-of-type(3) .spread")) == 2
    expect style_of(tab, ".interest", 3, ".spread:nth-of-type(2)") == "bottom:50%width:10px"
    expect tab.texts(css(".interest .reveals .tick")) == ["4"]

    expect tab.texts(css("b.read-past")) == ["4", "4", "3", "3", "2"]
    expect tab.texts(css("a:has(b.resting) .tick")) == ["1", "5"]
    expect style_of(tab, ".quitting", 3, ".read-past") == "height:50%"
    expect style_of(tab, ".quitting", 3, ".quit") == "height:16%" and tab.count(css("b.quit")) == 1
    expect tab.is_visible("Chapter 1: Part 1. 4 read on, 1 still here, 0 gave up.")

    expect tab.texts(css(".reasons .badge")) == ["It's too slow (1)"]

    expect tab.texts(css("b.knew")) == ["1/5", "1/4", "2/3"]
    expect tab.texts(css("b.obvious")) == ["2/3"]
    expect style_of(tab, ".foresight", 3, ".obvious") == "height:66%"
    tab.click("Chapter 3: Part 3. Rated 2.3 by 3 readers.")
    expect tab.texts(css(".said strong")) == ["bo", "cy", "di", "ed"]
  })
}

test "the results start as a list of steps, and follow the first reader" with test_tabs {
  play(() => {
    (ann, book, bo) = ann_and_bo()
    tab = ann.open_tab("/books/{book}")
    expect tab.texts(css("li:has(.success) a")) == ["Add your chapters", "Invite your readers"]

    bo.send(Server.reading.open(book, 1))
    expect becomes_true(5s, () => tab.is_visible("It's too early to say where interest fades"))
    read_on(bo, book, [3, 3])
    set_twist(ann, book, 3)
    headlines: List<Text> = [
      "Interest hasn't faded",
      "Nobody has given up",
      "Nobody has foreseen the twist",
    ]
    expect becomes_true(5s, () => tab.texts(css(".panel h2")) == headlines)
  })
}

test "each chart's labels are level with its lines" with test_tabs {
  play(() => {
    (ann, book, bo) = ann_and_bo()
    set_twist(ann, book, 3)
    read_on(bo, book, [3])
    tab = ann.open_tab("/books/{book}")
    (labels, lines) =
      (tab.bounding_boxes(css(".scale span")), tab.bounding_boxes(css(".backdrop i")))
    expect labels.size == 10 and lines.size == 10
    for index, label in labels { expect (label.y - lines[index].y).abs() <= 1.0 }
  })
}

test "one reader who gave up among many is shown as a whole 1" with test_tabs {
  set_time_limit(3m)
  play(() => {
    ann = joined("ann")
    book = book_with_chapters(ann, 6)
    for i in 0..each(30, 100) {
      reader = new_reader(ann, book, "reader{i}")
      read_on(reader, book, [3, 3])
      if i == 0 {
        reader.send(Server.quitting.give_up(book, 2, :too_slow))
      } else {
        reader.send(Server.reading.open(book, 3))
      }
    }

    tab = ann.open_tab("/books/{book}")
    for width in [1280, 390] {
      tab.resize(width, 800)
      one = css(".quitting a:nth-of-type(2) .quit span", text: "1")
      (count, chart) = (tab.bounding_box(one), tab.bounding_box(css(".quitting .scroller")))
      expect count.height >= 10.0 and count.y >= chart.y
      tab.hover(one)  // This fails if it's clipped or covered.
    }
  })
}
