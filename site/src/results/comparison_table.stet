// Each chapter's figures in two rounds, and how its average changed.
import fields
import extra/data_table
import ../../../src/comparison { ComparedChapter, Comparison, RoundResults }
import ./findings { average, change_text }

data Line { id: Text, title: Text, number: Int?, earlier_number: Int?, change_in_tenths: Int? }

Line is fields.Fields

fn Line.new(chapter: ComparedChapter, compared: Comparison) -> Line {
  ComparedChapter { number, earlier_number, change_in_tenths } = chapter
  side: read RoundResults = if number is none { compared.earlier } else { compared.later }
  place = number else earlier_number else panic("a chapter is in one round or both")
  title = side.results.chapters[place - 1].title
  Line {
    id: "{side.round} {place}",
    title: if title.is_blank() { "Untitled" } else { title },
    number,
    earlier_number,
    change_in_tenths,
  }
}

pub view ComparisonTable(compared: Comparison) {
  live lines = compared.chapters.map(it => Line(it, compared))
  live columns = [
    data_table.column("title", "Chapter", sortable: false, cell_class: "title"),
    data_table.column(
      "earlier_number",
      "Round {compared.earlier.round}",
      sortable: false,
      width: 290,
      cell_class: "earlier",
    ),
    data_table.column(
      "number",
      "Round {compared.later.round}",
      sortable: false,
      width: 290,
      cell_class: "later",
    ),
    data_table.column(
      "change_in_tenths",
      "Change",
      sortable: false,
      width: 150,
      cell_class: "change",
    ),
  ]
  live table = data_table.table(@lines, it => it.id, @columns, is_paged: false)

  <div class="card">
    <data_table.Table
      table={@table}
      label="Chapters in both rounds"
      empty="Neither round has any chapters."
    >
      view cell(line, field) {
        match field {
          "title" => <strong>{line.title}</strong>
          "earlier_number" => <Figures side={compared.earlier} number={line.earlier_number}/>
          "number" => <Figures side={compared.later} number={line.number}/>
          else => <Verdict line={line} compared={compared}/>
        }
      }
    </data_table.Table>
  </div>
}

view Figures(side: RoundResults, number: Int?) {
  if number is some(it) {
    chapter = side.results.chapters[it - 1]
    <span class="figures">
      <span>
        if average(chapter) is some(mean) {
          <b>{mean.to_fixed(1)}</b>
          " from {chapter.ratings.size.with_noun("rating", "ratings")}"
        } else {
          "No ratings"
        }
      </span>
      <small class="muted">"Chapter {it} · {chapter.quit} gave up"</small>
    </span>
  } else {
    <span class="muted">"–"</span>
  }
}

view Verdict(line: Line, compared: Comparison) {
  if line.change_in_tenths is some(tenths) {
    <b class.success={tenths > 0} class.danger={tenths < 0}>{change_text(tenths)}</b>
  } else if line.earlier_number is none {
    <span class="badge">"Only in round {compared.later.round}"</span>
  } else if line.number is none {
    <span class="badge">"Only in round {compared.earlier.round}"</span>
  } else {
    <span class="muted">"Too few ratings"</span>
  }
}
