// The charts: interest, quitting and foresight, and interest in two rounds.
import ../../../src/comparison { Comparison }
import ../../../src/results { ChapterResult, Results }
import ./chart { Chart }
import ./findings { average, readers }

fn percent(part: Int, whole: Int) -> Int { part * 100 / max(1, whole) }

// How far up the chart a rating goes, from 0 to 100.
fn height_of(rating: F64) -> F64 { (rating - 1.0) * 25.0 }

const interest_scale: [Str] = ["Hooked", "Eager", "Curious", "Drifting", "Bored"]

// Where a line passes through this chapter's column.
fn point(number: Int, rating: F64) -> Text {
  "{F64(number) - 0.5},{(100.0 - height_of(rating)).to_fixed(1)}"
}

fn average_points(results: Results) -> List<Text> {
  results.chapters.filter_map(chapter => point(chapter.number, try average(chapter)))
}

pub view InterestChart(book_id: Text, results: Results) {
  live points = average_points(results)

  <div class="interest">
    <Chart
      book_id={book_id}
      results={results}
      scale={interest_scale}
      describe={chapter => describe_interest(chapter)}
    >
      view column(chapter) {
        <RatingDots chapter={chapter} is_drop={results.biggest_drop == chapter.number}/>
      }
      <svg viewBox="0 0 {results.chapters.size} 100" preserveAspectRatio="none">
        <polyline points={@points.join(" ")}/>
      </svg>
    </Chart>
    <ul class="legend">
      <li><i class="key-average"></i>"Average rating"</li>
      <li><i class="key-spread"></i>"Each rating given, larger where more readers agree"</li>
      if results.biggest_drop is not none {
        <li><i class="key-drop"></i>"Most points lost, over all its readers"</li>
      }
    </ul>
  </div>
}

view RatingDots(chapter: ChapterResult, is_drop: Bool) {
  for rating in 1..=5 {
    count = chapter.ratings.count(it => it == rating)
    if count == 0 { continue }
    size = min(26.0, 10.0 * F64(count).sqrt())
    <i class="spread" style.bottom="{height_of(F64(rating))}%" style.width="{size}px"></i>
  }
  <Average chapter={chapter} is_drop={is_drop}/>
}

view Average(chapter: ChapterResult, is_drop: Bool = false, earlier: F64? = none) {
  if average(chapter) is some(mean) {
    <b
      class="average"
      class.drop={is_drop}
      class.fell={earlier is some(was) and was > mean}
      style.bottom="{height_of(mean).round_to(1)}%"
    >
      <span>{mean.to_fixed(1)}</span>
    </b>
  }
}

fn describe_interest(chapter: ChapterResult) -> Text {
  mean = average(chapter) else return "Nobody has rated it yet."
  "Rated {mean.to_fixed(1)} by {readers(chapter.ratings.size)}."
}

pub view QuitChart(book_id: Text, results: Results) {
  live most = max(1, results.standings.size)

  <div class="quitting">
    <Chart
      book_id={book_id}
      results={results}
      scale={["All {@most}", "0"]}
      describe={it => "{it.read_past} read on, {it.resting} still here, {it.quit} gave up."}
    >
      view column(chapter) {
        <div class="bar">
          <Segment tone="read-past" count={chapter.read_past} most={@most}/>
          <Segment tone="resting" count={chapter.resting} most={@most}/>
          <Segment tone="quit" count={chapter.quit} most={@most}/>
        </div>
      }
    </Chart>
    <ul class="legend">
      <li><i class="read-past"></i>"Read on"</li>
      <li><i class="resting"></i>"Still here"</li>
      <li><i class="quit"></i>"Gave up here"</li>
    </ul>
  </div>
}

view Segment(tone: Literal, count: Int, most: Int) {
  if count > 0 {
    <b class={tone} style.height="{percent(count, most)}%"><span>"{count}"</span></b>
  }
}

pub view ForesightChart(book_id: Text, results: Results) {
  <div class="foresight">
    <Chart
      book_id={book_id}
      results={results}
      scale={["All", "Half", "None"]}
      describe={chapter => describe_foresight(chapter)}
    >
      view column(chapter) {
        if chapter.knew_twist is some(knew) and not chapter.ratings.is_empty() {
          <div class="bar">
            <b
              class="knew"
              class.obvious={chapter.is_obvious}
              style.height="{percent(knew, chapter.ratings.size)}%"
            >
              <span>"{knew}"<span class="out-of">"/{chapter.ratings.size}"</span></span>
            </b>
          </div>
        }
      }
    </Chart>
    <ul class="legend">
      <li><i class="knew"></i>"Share of its readers who had guessed by then"</li>
      <li><i class="knew obvious"></i>"Obvious: more than half, and at least two"</li>
    </ul>
  </div>
}

fn describe_foresight(chapter: ChapterResult) -> Text {
  knew = chapter.knew_twist else return "The twist is out."
  "{knew} of {readers(chapter.ratings.size)} had guessed the twist."
}

pub view ComparisonChart(book_id: Text, compared: Comparison) {
  live results = compared.later.results

  <div class="interest compared">
    <Chart
      book_id={book_id}
      results={@results}
      scale={interest_scale}
      describe={chapter => describe_rounds(compared, chapter)}
    >
      view column(chapter) {
        earlier = earlier_average(compared, chapter.number)
        if earlier is some(mean) {
          <i class="was" style.bottom="{height_of(mean).round_to(1)}%"></i>
        }
        <Average chapter={chapter} earlier={earlier}/>
      }
      <svg viewBox="0 0 {@results.chapters.size} 100" preserveAspectRatio="none">
        // The earlier round's line breaks at a chapter that it has no ratings of.
        for number in 1..@results.chapters.size {
          if earlier_average(compared, number) is some(left)
              and earlier_average(compared, number + 1) is some(right) {
            <polyline class="earlier" points="{point(number, left)} {point(number + 1, right)}"/>
          }
        }
        <polyline class="later" points={average_points(@results).join(" ")}/>
      </svg>
    </Chart>
    <ul class="legend">
      <li><i class="key-average"></i>"Round {compared.later.round}"</li>
      <li><i class="key-was"></i>"The same chapter in round {compared.earlier.round}"</li>
    </ul>
  </div>
}

// The earlier round's figures for the chapter that has this number in the later one.
fn earlier_figures(compared: Comparison, number: Int) -> read ChapterResult? {
  compared.earlier.results.chapters[(try compared.chapters.get(number - 1)?.earlier_number) - 1]
}

fn earlier_average(compared: Comparison, number: Int) -> F64? {
  average(try earlier_figures(compared, number))
}

fn describe_rounds(compared: Comparison, chapter: ChapterResult) -> Text {
  now = "Round {compared.later.round}: {describe_interest(chapter)}"
  was = earlier_figures(compared, chapter.number)
    else return "{now} Only in round {compared.later.round}."
  "{now} Round {compared.earlier.round}: {describe_interest(was)}"
}
