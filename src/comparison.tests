import calls { Seen }
import test_tabs { BrowserTab, css, role }
import server/scenarios { TestClient, kill, start }
import ../share/responses { Interest }
import ./account { joined, signed_in }
import ./chapters { Writing }
import ./helpers { book_with_chapters, delete_round, heading_of, new_reader, read_on, start_round }
import ./main { play }
import ./samples { bo_returns, two_rounds }

with scenarios

fn compare(author: TestClient, book: Str, round: Int? = none) -> Comparison {
  author.send(Server.comparison.with_earlier(book, round))
}

fn row(number: Int?, earlier_number: Int?, change_in_tenths: Int? = none) -> ComparedChapter {
  ComparedChapter { number, earlier_number, change_in_tenths }
}

test "a chapter is followed however it's moved or rewritten, and a returning reader isn't counted" {
  play(() => {
    (ann, first, second) = two_rounds()
    if each(false, true) { bo_returns(ann, second) }
    shown = compare(ann, second)
    expect shown.chapters
      == [row(1, 2, 27), row(2, 1, -10), row(3, none), row(4, 4, 0), row(none, 3)]
    expect shown.gained_most == 1 and shown.lost_most == 2
    expect shown.later.results == ann.send(Server.results.summary(second))
    expect shown.earlier.results == ann.send(Server.results.summary(first))
  })
}

test "a round is compared with any earlier one that remains, by default the nearest" {
  play(() => {
    (ann, first, second) = two_rounds()
    third = start_round(ann, second)
    expect [compare(ann, third), compare(ann, third, 1)].map(it => it.earlier.round) == [2, 1]
    for round in [0, 2, 3, 4] {
      expect compare(ann, second, round) fails e and e.kind is :not_found
    }

    expect compare(ann, first) fails e and e.kind is :not_found
    expect compare(signed_in("flo"), second) fails e and e.kind is :not_found

    delete_round(ann, second)
    kill()
    start([])
    read_on(new_reader(ann, third, "jo"), third, [5])
    expect compare(ann, third, 2) fails e and e.kind is :not_found
    shown = compare(ann, third)
    expect shown.earlier.round == 1 and shown.chapters[0] == row(1, 2)
    expect shown.earlier.results.chapters[1].ratings == [2, 2, 1]
    expect shown.later.results.chapters[0].ratings == [5]
    expect shown.gained_most is none and shown.lost_most is none
  })
}

test "an added chapter is new, even with an old one's title and text, or in the earlier round" {
  play(() => {
    ann = joined("ann")
    first = book_with_chapters(ann, 3)
    second = start_round(ann, first)
    for number in [3, 1] {
      ann.send(Server.chapters.delete(second, Seen.of(heading_of(ann, second, number))))
    }

    for book in [first, second] {
      ann.send(Server.chapters.add(book, [Writing { title: "Part 1", text: "Text of 1." }]))
    }

    expect compare(ann, second).chapters
      == [row(1, 2), row(2, none), row(none, 1), row(none, 3), row(none, 4)]
  })
}

// ## Through the page

test "the comparison shows the figures that were worked out by hand" with test_tabs {
  set_time_limit(2m)
  play(() => {
    (ann, _, second) = two_rounds()
    bo_returns(ann, second)
    tab = ann.open_tab("/books/{second}")
    tab.click("Compare rounds")
    expect tab.texts(css(".panel h2"))
      == ["Chapter 1 (New B) gained most, and chapter 2 (A) lost most"]

    expect tab.texts(css("td.title")) == ["New B", "A", "N", "D", "C"]
    expect tab.texts(css("td.change"))
      == ["+2.7", "−1.0", "Only in round 2", "0.0", "Only in round 1"]
    expect tab.texts(css("td.earlier .figures > *")) == [
      "1.7 from 3 ratings", "Chapter 2 · 1 gave up",
      "4.5 from 4 ratings", "Chapter 1 · 0 gave up",
      "4.5 from 2 ratings", "Chapter 4 · 0 gave up",
      "3.0 from 2 ratings", "Chapter 3 · 0 gave up",
    ]
    expect tab.texts(css("td.later .figures > *")) == [
      "4.3 from 3 ratings", "Chapter 1 · 0 gave up",
      "3.5 from 2 ratings", "Chapter 2 · 0 gave up",
      "3.5 from 2 ratings", "Chapter 3 · 0 gave up",
      "4.5 from 2 ratings", "Chapter 4 · 0 gave up",
    ]

    expect tab.texts(css(".totals :is(h2, dd, p)")) == [
      "Round 1",
      "2",
      "1",
      "2",
      "The twist was obvious by chapter 2. This may change, with 7 guesses still to mark.",
      "Round 2",
      "2",
      "0",
      "1",
      "The twist isn't obvious. This may change, with 6 guesses still to mark.",
      "1 returning reader is left out, having read another round first.",
    ]

    expect tab.attribute(css("polyline.later"), "points") == "0.5,16.7 1.5,37.5 2.5,37.5 3.5,12.5"
    expect tab.attribute(css("polyline.earlier"), "points") == "0.5,83.3 1.5,12.5"
    expect tab.texts(css("a:has(.was) .tick")) == ["1", "2", "4"]
    expect tab.attribute(css("a:nth-of-type(4) .was"), "style")?.contains("87.5%") == true
    expect tab.is_visible(
      "Chapter 1: New B. Round 2: Rated 4.3 by 3 readers. Round 1: Rated 1.7 by 3 readers."
    )
  })
}

test "the author picks an earlier round, and sees no change from one rating" with test_tabs {
  set_time_limit(2m)
  play(() => {
    (ann, _, second) = two_rounds()
    third = start_round(ann, second)
    read_on(new_reader(ann, third, "jo"), third, [5])
    tab = ann.open_tab("/books/{third}/compare")
    expect tab.texts(css("tbody tr:has(td.later b) b")) == ["4.3", "5.0"]
    tab.type("Compare with", "Round 1")
    expect tab.texts(css("tbody tr:has(td.later b) b")) == ["1.7", "5.0"]
    expect tab.texts(css("td.change"))[0] == "Too few ratings"
    expect tab.texts(css(".panel h2")) == ["It's too early to say what changed"]
  })
}

const advice =
  "An added chapter is never compared with an old one. To revise a chapter, edit its copy instead."

fn two_readers_rate_all(author: TestClient, book: Str, names: [Str; 2]) {
  for name in names { read_on(new_reader(author, book, name), book, [3; 3]) }
}

test "only in a later round is she warned before she pastes or deletes" with test_tabs {
  play(() => {
    ann = joined("ann")
    first = book_with_chapters(ann, 3)
    second = start_round(ann, first)
    third = start_round(ann, second)
    for book in [first, second, third] {
      tab = ann.open_tab("/books/{book}/chapters")
      tab.click("Delete chapter 1")
      expect tab.has_text(role(:dialog), advice) == (book != first)
      tab.click("Cancel")
      tab.click("Paste a manuscript")
      expect tab.is_visible(advice) == (book != first)
    }
  })
}

test "rounds with no chapter in common are said to be, before and after they're read"
    with test_tabs {
  set_time_limit(2m)
  play(() => {
    ann = joined("ann")
    first = book_with_chapters(ann, 3)
    two_readers_rate_all(ann, first, ["bo", "cy"])
    second = start_round(ann, first)
    tab = ann.open_tab("/books/{second}/chapters")
    for _ in 0..3 {
      tab.click("Delete chapter 1")
      tab.click("Delete")
    }

    tab.click("Paste a manuscript")
    tab.type("Manuscript", "# Part 1\nRain.\n# Part 2\nSun.\n# Part 3\nSnow.")
    tab.click("Add 3 chapters")
    if each(false, true) { two_readers_rate_all(ann, second, ["di", "ed"]) }
    tab.click("Compare rounds")
    expect tab.texts(css(".panel :is(h2, .detail)"))
      == ["These rounds have no chapters in common", advice]
    expect tab.texts(css("td.change"))
      == List.filled(3, Text("Only in round 2")) + List.filled(3, Text("Only in round 1"))
  })
}

test "with one copy kept and not yet rated, it's only too early" with test_tabs {
  set_time_limit(2m)
  play(() => {
    ann = joined("ann")
    first = book_with_chapters(ann, 3)
    two_readers_rate_all(ann, first, ["bo", "cy"])
    second = start_round(ann, first)
    for number in [3, 1] {
      ann.send(Server.chapters.delete(second, Seen.of(heading_of(ann, second, number))))
    }

    ann.send(Server.chapters.add(second, [Writing { title: "Part 3", text: "Snow." }]))
    tab = ann.open_tab("/books/{second}/compare")
    expect tab.texts(css(".panel h2")) == ["It's too early to say what changed"]
  })
}

test "on a phone, a comparison fits, and a long one's chart says that it goes on" with test_tabs {
  set_time_limit(2m)
  play(() => {
    ann = joined("ann")
    count = each(0, 40)
    second = start_round(ann, book_with_chapters(ann, count))
    tab = ann.open_tab("/books/{second}/compare")
    tab.resize(390, 800)
    expect tab.is_visible("Scroll sideways for all 40 chapters") == (count == 40)
    expect not tab.overflows_horizontally(css("html"))
    expect tab.texts(css(".twist-line"))
      == List.filled(2, "No chapter is noted as revealing the twist.")
  })
}

// Opens the comparison of two rounds, each with two readers. The lists give each chapter's two
// ratings added up, so 9 is an average of 4.5.
fn open_comparison(earlier: [Int], later: [Int]) -> BrowserTab {
  ann = joined("ann")
  first = book_with_chapters(ann, earlier.size)
  second = start_round(ann, first)
  for (book, name, sums) in [(first, "bo", earlier), (second, "cy", later)] {
    for extra in 0..2 {
      ratings = sums.map(sum => Interest.of((sum + extra) / 2) else panic("it's from 2 to 10"))
      read_on(new_reader(ann, book, "{name}{extra}"), book, ratings)
    }
  }

  ann.open_tab("/books/{second}/compare")
}

// On a laptop and on a phone, each average is inside the chart, and is clear of every ring, dot and
// chapter's number.
fn check_averages_are_clear(tab: BrowserTab, chapter_count: Int) {
  for width in [1280, 390] {
    tab.resize(width, 800)
    (labels, chart) = (tab.bounding_boxes(css(".average span")), tab.bounding_box(css(".plot")))
    shapes = tab.bounding_boxes(css(".was, .average, .tick"))
    expect labels.size == chapter_count and shapes.size == 3 * chapter_count
    for label in labels {
      expect label.height >= 10.0 and label.y >= chart.y
      expect not shapes.any(shape => shape.overlaps(label))
    }
  }
}

test "an average doesn't cover a ring that's half a point higher" with test_tabs {
  set_time_limit(3m)
  play(() => {
    tab = open_comparison([9; 40], [8; 40])
    expect tab.texts(css(".average")) == List.filled(40, "4.0")
    check_averages_are_clear(tab, 40)
  })
}

test "an average is whole and clear, wherever its ring and its neighbors' are" with test_tabs {
  set_time_limit(3m)
  play(() => {
    // Every pair of averages from 1.0 to 5.0, in halves.
    tab = open_comparison(List.filled_by(81, i => 2 + i % 9), List.filled_by(81, i => 2 + i / 9))
    check_averages_are_clear(tab, 81)
  })
}
