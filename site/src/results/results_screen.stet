// A book's first screen for its author: what her readers' reactions add up to.
import widgets/tooltips
import ../../../share/responses { QuitReason }
import ../../../src/progress { Standing }
import ../../../src/results { Results }
import ../author/book_layout { BookLayout }
import ./charts { ForesightChart, InterestChart, QuitChart }
import ./findings
import ./getting_started { GettingStarted }
import ./panel { Panel }
import ./readers_left_out { ReadersLeftOut }

view ResultsScreen(book_id: Text) at "/books/{book_id}" in BookLayout {
  live summary = await Server.results.summary(book_id)

  if @summary.chapters.all(it => it.ratings.is_empty() and it.resting + it.quit == 0) {
    <GettingStarted book_id={book_id} results={@summary}/>
    <ReadersLeftOut count={@summary.returning}/>
    return
  }

  <ReaderCounts standings={@summary.standings}/>
  <ReadersLeftOut count={@summary.returning}/>
  <Panel topic="Interest by chapter" finding={findings.interest(@summary)}>
    <InterestChart book_id={book_id} results={@summary}/>
  </Panel>
  <Panel topic="Where readers quit" finding={findings.quitting(@summary)}>
    <QuitChart book_id={book_id} results={@summary}/>
    if not @summary.quit_reasons.is_empty() { <QuitReasons given={@summary.quit_reasons}/> }
  </Panel>
  <TwistPanel book_id={book_id} summary={@summary}/>
  <tooltips.Tooltips/>
}

view ReaderCounts(standings: List<Standing>) {
  <dl class="stats">
    <div><dt>"Finished"</dt><dd>"{standings.count(it => it is :finished)}"</dd></div>
    <div>
      <dt>"Still reading"</dt><dd>"{standings.count(it => it is :reading | :caught_up)}"</dd>
    </div>
    <div><dt>"Gave up"</dt><dd>"{standings.count(it => it is :gave_up)}"</dd></div>
    <div><dt>"Not started"</dt><dd>"{standings.count(it => it is :not_started)}"</dd></div>
    if standings.has(:removed) {
      <div><dt>"Removed"</dt><dd>"{standings.count(it => it is :removed)}"</dd></div>
    }
    if standings.has(:moved_on) {
      <div><dt>"Moved on"</dt><dd>"{standings.count(it => it is :moved_on)}"</dd></div>
    }
  </dl>
}

view QuitReasons(given: List<QuitReason>) {
  live commonest_first = QuitReason.all
    .filter(reason => given.has(reason))
    .sorted_by(reason => -given.count(it => it == reason))

  <div class="row reasons">
    <span class="muted">"They said:"</span>
    for reason in @commonest_first {
      <span class="badge danger">"{reason.label} ({given.count(it => it == reason)})"</span>
    }
  </div>
}

view TwistPanel(book_id: Text, summary: Results) {
  if summary.twist is some(twist) {
    <Panel topic="When the twist was guessed" finding={findings.foresight(twist)}>
      if findings.still_to_mark(summary) is some(caveat) {
        <p class="alert warning">
          <span>
            "{caveat} "
            <a href="/books/{book_id}/reactions?show=unmarked">"Mark guesses"</a>
          </span>
        </p>
      }
      <ForesightChart book_id={book_id} results={summary}/>
    </Panel>
  } else {
    <p class="empty">
      <a href="/books/{book_id}/chapters">
        "Note which chapter reveals the twist, to see who saw it coming"
      </a>
    </p>
  }
}
