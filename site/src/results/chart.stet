// The frame that the charts share, with a column for each chapter. It's HTML and not a scaled
// picture, so its labels stay readable on a phone.
import ../../../src/results { ChapterResult, Results }
import ../wording { chapter_name }

// `scale` labels the side, from the top down. `describe` puts a column into words, for a tooltip
// and for screen readers. `children` is drawn across all the columns.
pub view Chart(
  book_id: Text,
  results: Results,
  scale: [Str],
  describe: fn(ChapterResult) -> Text,
  column: view(ChapterResult),
  children: view(),
) {
  live digits = "{results.standings.size}".size

  <div class="chart" style.--digits={@digits}>
    <div class="scale" aria-hidden="true">
      for index, label in scale key index { <span>{label}</span> }
    </div>
    <div class="scroller">
      <div class="plot">
        <div class="backdrop" aria-hidden="true">
          for index in 0..scale.size { <i></i> }
          children()
        </div>
        for chapter in results.chapters {
          is_twist = results.twist?.number == chapter.number
          words = "{chapter_name(chapter.number, chapter.title)}. {describe(chapter)}"
          <a
            href="/books/{book_id}/reactions?chapter={chapter.number}"
            class.reveals={is_twist}
            aria-label={words}
            data-tip={words}
          >
            <div class="values">column(chapter)</div>
            <span class="tick">"{chapter.number}"</span>
            if is_twist { <span class="flag">"Twist"</span> }
          </a>
        }
      </div>
    </div>
  </div>
}
