// The first screen, with the books that someone is reading and writing.
import icons { Icon }
import router
import widgets/dialog
import ../../src/books { OwnBook }
import ../../src/reading { Bookmark }
import ./cover { Cover }
import ./layout { Field, Shell, TextArea }
import ./standing_badge { StandingBadge }
import ./wording { byline }

view Shelf() at "/" in Shell {
  live written = await Server.books.mine()
  live bookmarks = await Server.reading.shelf()
  var is_adding = false

  <title>"Your shelf"</title>
  <header>
    <h1>"Your shelf"</h1>
    <button on.click={@is_adding = true}><Icon name={icons.plus}/>"New book"</button>
  </header>
  if @bookmarks.is_empty() and @written.is_empty() {
    <div class="empty">
      <Icon name={icons.library_big}/>
      <h2>"Your shelf is empty"</h2>
      <p>
        "To test a manuscript, choose New book. To read one, open the link that its author sent you."
      </p>
    </div>
  }
  if not @bookmarks.is_empty() {
    <section class="stack">
      <h2>"Reading"</h2>
      <ul class="shelf">
        for bookmark in @bookmarks { <ReadingCard bookmark={bookmark}/> }
      </ul>
    </section>
  }
  if not @written.is_empty() {
    <section class="stack">
      <h2>"Writing"</h2>
      <ul class="shelf">
        for book in @written { <WrittenCard book={book}/> }
      </ul>
    </section>
  }
  if @is_adding { <NewBookDialog on.close={@is_adding = false}/> }
}

view ReadingCard(bookmark: Bookmark) {
  live jacket = bookmark.jacket
  live place = "{bookmark.progress.opened} of {@jacket.chapter_count} opened"

  <li class="card book-card">
    <Cover title={@jacket.title}/>
    <div class="about">
      <h3><a href="/read/{bookmark.book_id}">{@jacket.title}</a></h3>
      <p class="muted">{byline(@jacket)}</p>
      <progress
        aria-label="Chapters opened"
        value={bookmark.progress.opened}
        max={max(1, @jacket.chapter_count)}
      ></progress>
      <p class="row facts">
        <StandingBadge standing={bookmark.standing}/><small class="muted">{@place}</small>
      </p>
    </div>
  </li>
}

view WrittenCard(book: OwnBook) {
  <li class="card book-card">
    <Cover title={book.details.title}/>
    <div class="about">
      <h3><a href="/books/{book.id}">{book.details.title}</a></h3>
      <p class="muted facts">
        if book.round > 1 or book.has_other_rounds { "Round {book.round} · " }
        "{book.chapter_count.with_noun("chapter", "chapters")} · {book.reader_count.with_noun("reader", "readers")}"
        if book.returning_count > 0 { " · {book.returning_count} returning" }
      </p>
    </div>
  </li>
}

view NewBookDialog(on.close) {
  <dialog.Dialog aria-label="New book" on.close={on.close()}>
    <form
      on.submit={
        id = await Server.books.add(form)
        router.push("/books/{id}/chapters")
      }
    >
      <h2>"New book"</h2>
      <Field label="Title" name="title" required autofocus autocomplete="off"/>
      <TextArea label="Blurb" name="blurb" hint="Readers see this first, so no spoilers."/>
      <footer>
        <button type="button" on.click={on.close()}>"Cancel"</button>
        <button class="primary">"Create book"</button>
      </footer>
    </form>
  </dialog.Dialog>
}
