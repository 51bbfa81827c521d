// Where the author sees whether her revision worked.
import widgets/tooltips
import ../../../src/comparison { RoundResults }
import ../../../src/rounds
import ../author/book_layout { BookLayout }
import ./charts { ComparisonChart }
import ./comparison_table { ComparisonTable }
import ./findings
import ./panel { Panel }
import ./readers_left_out { ReadersLeftOut }

view ComparisonScreen(
  book_id: Text,
  edit round: Int? = none,
) at "/books/{book_id}/compare" in BookLayout {
  live compared = await Server.comparison.with_earlier(book_id, @round)
  live all_rounds = await Server.rounds.list(book_id)

  <label class="picker">
    "Compare with"
    <select value={@compared.earlier.round} on.change={@round = value}>
      for it in @all_rounds.remaining if it.number < @compared.later.round {
        <option value="{it.number}">"Round {it.number}"</option>
      }
    </select>
  </label>
  <Panel topic="Interest in both rounds" finding={findings.revision(@compared)}>
    if not @compared.later.results.chapters.is_empty() {
      <ComparisonChart book_id={book_id} compared={@compared}/>
    }
  </Panel>
  <div class="columns">
    <Totals side={@compared.earlier}/>
    <Totals side={@compared.later}/>
  </div>
  <ComparisonTable compared={@compared}/>
  <tooltips.Tooltips/>
}

view Totals(side: RoundResults) {
  live standings = side.results.standings

  <div class="card stack totals" role="region" aria-label="Round {side.round}'s readers">
    <h2>"Round {side.round}"</h2>
    <dl>
      <div><dt>"Finished"</dt><dd>"{@standings.count(it => it is :finished)}"</dd></div>
      <div><dt>"Gave up"</dt><dd>"{@standings.count(it => it is :gave_up)}"</dd></div>
      if side.results.twist is some(twist) {
        <div><dt>"Foresaw the twist"</dt><dd>"{twist.foresaw}"</dd></div>
      }
    </dl>
    <p class="twist-line">{findings.foresight_in_brief(side.results)}</p>
    <ReadersLeftOut count={side.results.returning}/>
  </div>
}
