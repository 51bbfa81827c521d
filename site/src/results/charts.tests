// These draw the charts from made-up results, since a scene can't have thousands of readers.
import json { Json }
import test_server { TestRequest, TestResponse, text_response }
import test_tabs { BoundingBox, BrowserTab, css, open_tab }

data Column {
  number: Int,
  read_past: Int,
  resting: Int,
  quit: Int,
  ratings: List<Int> = [],
  knew_twist: Int? = none,
  title: Text = "",
  points_lost: Int = 0,
  is_obvious: Bool = false,
}

Column is Json

type FakeServer { reader_count: Int, columns: List<Column> }

FakeServer is Server {
  fn handle(edit self, request: TestRequest) -> TestResponse? {
    book = `{"id": "b", "details": {"title": "Tides", "blurb": ""}, "chapter_count": 6, "is_complete": true, "reader_count": 0, "returning_count": 0, "round": 1, "has_other_rounds": false}`
    summary = """
      \{"standings": {json.encode(List.filled(@reader_count, Text("reading")))},
      "chapters": {json.encode(@columns)}, "is_complete": true, "quit_reasons": [], "unmarked": 0,
      "returning": 0, "twist": \{"number": 3, "foresaw": 1, "surprised": 0}}
      """

    body: Text = match request.path.cut('?').0 {
      "/_calls/account/my_name" => `"Ann"`
      "/_calls/books/one" => book
      "/_calls/rounds/list" => `{"remaining": [{"book_id": "b", "number": 1}], "next_number": 2}`
      "/_calls/results/summary" => summary
      else => return none
    }

    TestResponse { ..text_response(200, body), headers: [("content-type", "application/json")] }
  }
}

// Each count is 1 at some chapters, a third of the readers at others, and all or nearly all at the
// rest.
fn crowded_columns(reader_count: Int, chapter_count: Int) -> List<Column> {
  (third, most) = (reader_count / 3, reader_count - 2)
  shares = [(0, 0, reader_count), (most, 1, 1), (third, third, third), (1, most, 1)]
  var columns = List.filled_by(chapter_count, index => {
    (read_past, resting, quit) = shares[index % shares.size]
    Column { number: index + 1, read_past, resting, quit }
  })

  for index, knew in [reader_count, 1] {
    columns[index].ratings = List.filled(reader_count, 3)
    columns[index].knew_twist = knew
  }

  columns
}

const slack = 0.1  // for rounding

fn is_inside(inner: BoundingBox, outer: BoundingBox) -> Bool {
  inner.x >= outer.x - slack
    and inner.y >= outer.y - slack
    and inner.x + inner.width <= outer.x + outer.width + slack
    and inner.y + inner.height <= outer.y + outer.height + slack
}

// Whether each of the `counts` that shows is legible, and is wholly inside one of the `frames`.
fn are_whole(tab: BrowserTab, counts: Str, frames: Str) -> Bool {
  around = tab.bounding_boxes(css(frames))
  tab.bounding_boxes(css(counts))
    .all(count => count.height >= 10.0 and around.any(frame => is_inside(count, frame)))
}

test "no count is cut off, and each of those who gave up is shown" with test_tabs {
  set_time_limit(3m)
  reader_count = each(20_000, 1_000, 100, 30, 12, 3)
  columns = crowded_columns(reader_count, each(6, 41))
  with Server = FakeServer { reader_count, columns } {
    tab = open_tab("/books/b")
    for width in [1280, 390] {
      tab.resize(width, 800)
      expect tab.texts(css("b.quit")) == columns.map(it => "{it.quit}")
      expect are_whole(tab, ".quitting .bar :not(:has(*))", ".quitting a")
      expect are_whole(tab, ".quitting b:not(.quit) *", ".quitting b:not(.quit)")
      expect are_whole(tab, ".knew > span", ".foresight a")
      if tab.is_visible(css(".out-of")) {
        labels = tab.bounding_boxes(css(".knew > span"))
        for index, total in tab.bounding_boxes(css(".out-of")) {
          is_hidden = total.y >= labels[index].y + labels[index].height - slack
          expect is_hidden or is_inside(total, labels[index])
        }
      }
    }
  }
}

test "each chart that goes on past the edge says so, until it's scrolled to its end"
    with test_tabs {
  set_time_limit(2m)
  chapter_count = each(40, 6)
  with Server = FakeServer { reader_count: 3, columns: crowded_columns(3, chapter_count) } {
    tab = open_tab("/books/b")
    expect tab.texts(css(".more")).is_empty()
    tab.resize(390, 800)
    cut_off = if chapter_count == 40 { 3 } else { 0 }
    expect tab.texts(css(".more")) == List.filled(cut_off, "Scroll sideways for all 40 chapters")
    expect tab.count(css(".goes-on")) == cut_off

    tab.scroll_by(css(".interest .scroller"), 100.0, 0.0)
    expect tab.count(css(".goes-on")) == cut_off
    tab.scroll_by(css(".interest .scroller"), 5_000.0, 0.0)
    expect not tab.is_visible(css(".interest .more"))
      and not tab.is_visible(css(".interest .goes-on"))
  }
}
