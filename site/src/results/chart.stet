// The frame that the charts share, with a column for each chapter. It's HTML and not a scaled
// picture, so its labels stay readable on a phone.
import browser
import icons { Icon }
import ../../../src/results { ChapterResult, Results }
import ../wording { chapter_name }

// `scale` labels the side, from the top down. `describe` puts a column into words, for a tooltip
// and for screen readers. `children` is drawn across all the columns.
pub view Chart(
  book_id: Text,
  results: Results,
  scale: [Str],
  describe: fn(ChapterResult) -> Text,
  column: view(ChapterResult),
  children: view(),
) {
  live digits = "{results.standings.size}".size
  var window_width = 0.0
  var plot_width = 0.0
  var scrolled = 0.0
  live hidden_width = @plot_width - @window_width

  // A phone draws no scroll bar, so a chart has to say for itself that it goes on.
  live goes_on = @hidden_width - @scrolled > slack

  <div class="chart" class.goes-on={@goes_on} style.--digits={@digits}>
    <div class="scale" aria-hidden="true">
      for index, label in scale key index { <span>{label}</span> }
    </div>
    <div
      class="scroller"
      on.mount={ResizeObserver(_ => @window_width = width_of(element)).observe(element)}
      on.scroll={@scrolled = event.left}
    >
      <div
        class="plot"
        on.mount={ResizeObserver(_ => @plot_width = width_of(element)).observe(element)}
      >
        <div class="backdrop" aria-hidden="true">
          for index in 0..scale.size { <i></i> }
          children()
        </div>
        for chapter in results.chapters {
          is_twist = results.twist?.number == chapter.number
          words = "{chapter_name(chapter.number, chapter.title)}. {describe(chapter)}"
          <a
            href="/books/{book_id}/reactions?chapter={chapter.number}"
            class.reveals={is_twist}
            aria-label={words}
            data-tip={words}
          >
            <div class="values">column(chapter)</div>
            <span class="tick">"{chapter.number}"</span>
            if is_twist { <span class="flag">"Twist"</span> }
          </a>
        }
      </div>
    </div>
  </div>
  if @hidden_width > slack {
    <p class="more" class.at-end={not @goes_on}>
      "Scroll sideways for all {results.chapters.size} chapters"
      <Icon name={icons.arrow_right}/>
    </p>
  }
}

const slack = 2.0  // in pixels, since a browser rounds how far it has scrolled

fn width_of(element: HTMLElement) -> F64 { element.get_bounding_client_rect().width }
