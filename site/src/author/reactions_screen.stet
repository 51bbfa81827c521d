// Where the author reads her readers' reactions, and marks their guesses.
import browser
import icons { Icon }
import widgets/tabs
import ../../../src/feedback { ChapterFeedback }
import ../../../src/readers { ListedReader }
import ../../../src/twists { TwistNote }
import ../wording { chapter_name }
import ./book_layout { BookLayout }
import ./chapter_reactions { ChapterReactions, needs_mark }
import ./spreadsheet

table Showing | label: Str | when_empty: Str {
  everything  | "All"      | "There are no reactions here yet."
  unmarked    | "To mark"  | "There are no guesses waiting for you."
  right       | "Right"    | "You haven't marked any of these guesses as right."
}

view Reactions(
  book_id: Text,
  edit show: Showing = :everything,
  edit chapter: Int? = none,
  edit reader: Text? = none,
) at "/books/{book_id}/reactions" in BookLayout {
  live feedback = await Server.feedback.by_chapter(book_id)
  live everyone = await Server.readers.list(book_id)
  live twist = await Server.twists.note(book_id)
  live chosen = @feedback
    .filter(it => @chapter is none or @chapter == it.number)
    .map(it => by_reader(it, @reader))
  live shown = @chosen.map(it => narrowed(it, @show)).filter(it => size_of(it) > 0)

  <div class="with-aside">
    <div class="stack">
      <tabs.Tabs
        id="showing"
        aria-label="Show"
        items={Showing.all}
        selected={@show}
        on.select={@show = value}
      >
        view label(tab) {
          "{tab.label} ({@chosen.sum(it => size_of(narrowed(it, tab)))})"
        }
      </tabs.Tabs>
      <tabs.Panel id="showing" class="stack">
        if @shown.is_empty() { <p class="empty">{@show.when_empty}</p> }
        for group in @shown { <ChapterReactions book_id={book_id} feedback={group}/> }
      </tabs.Panel>
    </div>
    <aside class="stack">
      <TwistReminder book_id={book_id} twist={@twist}/>
      <Filters
        feedback={@feedback}
        everyone={@everyone}
        chapter={edit @chapter}
        reader={edit @reader}
      />
      <div class="row">
        <button class="ghost" on.click={download(@feedback)}>
          <Icon name={icons.download}/>
          "Download as a spreadsheet"
        </button>
      </div>
    </aside>
  </div>
}

fn download(feedback: [ChapterFeedback]) {
  Files.download(File([spreadsheet.reactions_csv(feedback)], "reactions.csv"))
}

fn size_of(feedback: ChapterFeedback) -> Int { feedback.responses.size + feedback.farewells.size }

fn by_reader(feedback: ChapterFeedback, reader_id: Text?) -> ChapterFeedback {
  id = reader_id else return feedback
  ChapterFeedback {
    ..feedback,
    responses: feedback.responses.filter(it => it.reader_id == id),
    farewells: feedback.farewells.filter(it => it.reader_id == id),
  }
}

fn narrowed(feedback: ChapterFeedback, showing: Showing) -> ChapterFeedback {
  responses = match showing {
    :everything => return feedback
    :unmarked => feedback.responses.filter(it => needs_mark(feedback, it))
    :right => feedback.responses.filter(it => it.mark == :right)
  }

  // A parting note is never still to mark.
  farewells = feedback.farewells.filter(it => showing is :right and it.is_right)
  ChapterFeedback { ..feedback, responses, farewells }
}

view TwistReminder(book_id: Text, twist: TwistNote) {
  <div class="card stack reminder">
    <h2 class="with-icon"><Icon name={icons.sparkles} class="twist-icon"/>"The twist"</h2>
    if not twist.summary.is_blank() { <p class="summary">{twist.summary}</p> }
    <p class="muted">
      "Mark a guess as right if it saw this coming. Readers never see your marks."
    </p>
    if twist.chapter_id is none {
      <a href="/books/{book_id}/chapters">"Choose the chapter that reveals it"</a>
    }
  </div>
}

view Filters(
  feedback: List<ChapterFeedback>,
  everyone: List<ListedReader>,
  edit chapter: Int?,
  edit reader: Text?,
) {
  <div class="filters">
    <label>
      "Chapter"
      <select value={edit @chapter}>
        <option value="">"Every chapter"</option>
        for group in feedback {
          <option value="{group.number}">{chapter_name(group.number, group.title)}</option>
        }
      </select>
    </label>
    <label>
      "Reader"
      <select value={edit @reader}>
        <option value="">"Every reader"</option>
        for listed in everyone key listed.id { <option value={listed.id}>{listed.name}</option> }
      </select>
    </label>
  </div>
}
