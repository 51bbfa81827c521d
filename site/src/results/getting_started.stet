// Takes the place of the charts until a reader has opened a chapter.
import icons { Icon }
import ../../../src/results { Results }

pub view GettingStarted(book_id: Text, results: Results) {
  <div class="card stack short-form">
    <hgroup>
      <h2>"No results yet"</h2>
      <p>
        "The charts appear once a {if results.returning > 0 { "fresh " } else { "" }}reader opens chapter 1."
      </p>
    </hgroup>
    <ol class="list">
      <Step to="/books/{book_id}/chapters" is_done={not results.chapters.is_empty()}>
        "Add your chapters"
      </Step>
      <Step to="/books/{book_id}/chapters" is_done={results.twist is not none}>
        "Note which one reveals the twist"
      </Step>
      <Step to="/books/{book_id}/chapters" is_done={results.is_complete}>
        "Mark the book as complete, once its ending is in"
      </Step>
      <Step to="/books/{book_id}/readers" is_done={results.standings.size + results.returning > 0}>
        "Invite your readers"
      </Step>
    </ol>
  </div>
}

view Step(to: Href, is_done: Bool, children: view()) {
  <li>
    <Icon name={if is_done { icons.circle_check } else { icons.circle }}/>
    <div><a href={to}>children()</a></div>
    if is_done { <span class="badge success">"Done"</span> }
  </li>
}
