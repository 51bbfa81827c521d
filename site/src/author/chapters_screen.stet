// The author's table of contents.
import calls
import icons { Icon }
import extra/sortable { Sortable }
import widgets/dialog
import ../../../src/books { OwnBook }
import ../../../src/chapters { ListedChapter }
import ../wording { chapter_name, revising_advice }
import ./book_layout { BookLayout }
import ./twist_form { TwistForm }
import ../../../src/twists

view Chapters(book_id: Text) at "/books/{book_id}/chapters" in BookLayout {
  live book = await Server.books.one(book_id)
  live listed = await Server.chapters.list(book_id)
  live twist = await Server.twists.note(book_id)
  live opened = @listed.filter(chapter => chapter.is_opened)
  live unopened = @listed.filter(chapter => not chapter.is_opened)
  live word_count = @listed.sum(chapter => chapter.heading.word_count)

  <header>
    <hgroup>
      <h2>"Chapters"</h2>
      <p class="totals">"{@listed.size.with_noun("chapter", "chapters")}, {words(@word_count)}"</p>
    </hgroup>
    <a class="button" href="/books/{book_id}/chapters/paste">
      <Icon name={icons.clipboard_paste}/>
      "Paste a manuscript"
    </a>
    <a class="button primary" href="/books/{book_id}/chapters/new">
      <Icon name={icons.plus}/>
      "Add a chapter"
    </a>
  </header>
  if @listed.is_empty() {
    <p class="empty">"There are no chapters yet. Readers can begin as soon as there's one."</p>
  } else {
    <div class="with-aside">
      <div class="card contents">
        if not @opened.is_empty() {
          <p class="eyebrow">"Opened by readers, so they keep their place"</p>
          <ol class="opened">
            for chapter in @opened key chapter.heading.id {
              <li>
                <Icon name={icons.book_open}/>
                <ChapterRow book={@book} chapter={chapter}/>
              </li>
            }
          </ol>
        }
        if not @unopened.is_empty() {
          <p class="eyebrow">"Not opened yet, so you can drag them into order"</p>
          <MovableChapters book={@book} listed={@unopened}/>
        }
      </div>
      <div class="stack">
        <TwistForm book_id={book_id} note={@twist} listed={@listed}/>
        <CompleteSwitch book={@book}/>
      </div>
    </div>
  }
}

fn words(count: Int) -> Text {
  if count == 1 { "1 word" } else { "{count.with_commas()} words" }
}

view MovableChapters(book: OwnBook, listed: List<ListedChapter>) {
  // A chapter stays where it was dropped while the move is being saved.
  live shown = {
    var rows = copy listed
    for call in Server.chapters.move.pending {
      move_row(edit rows, call.args.chapter_id, call.args.before)
    }

    rows
  }

  <Sortable
    items={@shown}
    id={chapter => chapter.heading.id}
    name={chapter => chapter_name(chapter.number, chapter.heading.title)}
    label="Chapters that can be moved"
    on.move={Server.chapters.move(book.id, value.id, value.before)}
  >
    view row(chapter) { <ChapterRow book={book} chapter={chapter}/> }
  </Sortable>
}

fn move_row(edit rows: List<ListedChapter>, id: Str, before: Text?) {
  row = rows.remove(rows.find_where(it => it.heading.id == id) else return)
  rows.insert(rows.find_where(it => before == it.heading.id) else rows.size, row)
}

view ChapterRow(book: OwnBook, chapter: ListedChapter) {
  live name = chapter_name(chapter.number, chapter.heading.title)
  live decision = calls.deciding_on(chapter.heading)

  <div class="chapter">
    <div class="name">
      <a href="/books/{book.id}/chapters/edit/{chapter.heading.id}">{@name}</a>
      <small class="muted">{words(chapter.heading.word_count)}</small>
    </div>
    if chapter.has_twist { <span class="badge twist">"Twist"</span> }
    if not chapter.is_opened {
      <button
        class="ghost icon"
        aria-label="Delete chapter {chapter.number}"
        on.click={
          detail = if book.round > 1 { revising_advice } else { "" }
          if await dialog.confirm(
            "Delete {@name}?",
            detail: detail,
            accept: "Delete",
            is_destructive: true,
          ) {
            await Server.chapters.delete(book.id, @decision.seen)
          }
        }
      >
        <Icon name={icons.trash_2}/>
      </button>
    }
  </div>
}

view CompleteSwitch(book: OwnBook) {
  live is_complete =
    Server.books.set_complete.pending_for(book.id)?.is_complete else book.is_complete

  <div class="card complete">
    <label>
      <input
        type="checkbox"
        role="switch"
        checked={@is_complete}
        on.change={Server.books.set_complete(book.id, checked)}
      />
      "The book is complete"
    </label>
    <small class="muted">
      if @is_complete {
        "Readers who react to chapter {book.chapter_count} have finished."
      } else {
        "Readers who reach the last chapter are told that there's more to come."
      }
    </small>
  </div>
}
