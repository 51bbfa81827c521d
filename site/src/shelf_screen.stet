// The first screen, with the books that someone is writing.
import icons { Icon }
import router
import widgets/dialog
import ../../src/books { OwnBook }
import ./cover { Cover }
import ./layout { Field, Shell, TextArea }

view Shelf() at "/" in Shell {
  live written = await Server.books.mine()
  var is_adding = false

  <title>"Your shelf"</title>
  <header>
    <h1>"Your shelf"</h1>
    <button on.click={@is_adding = true}><Icon name={icons.plus}/>"New book"</button>
  </header>
  <section class="stack">
    <h2>"Writing"</h2>
    if @written.is_empty() {
      <p class="empty">"Have a manuscript to test? Choose New book, and paste in your chapters."</p>
    }
    <ul class="shelf">
      for book in @written { <WrittenCard book={book}/> }
    </ul>
  </section>
  if @is_adding { <NewBookDialog on.close={@is_adding = false}/> }
}

view WrittenCard(book: OwnBook) {
  <li class="card book-card">
    <Cover title={book.details.title}/>
    <div>
      <h3><a href="/books/{book.id}">{book.details.title}</a></h3>
    </div>
  </li>
}

view NewBookDialog(on.close) {
  <dialog.Dialog aria-label="New book" on.close={on.close()}>
    <form
      on.submit={
        id = await Server.books.add(form)
        router.push("/books/{id}/chapters")
      }
    >
      <h2>"New book"</h2>
      <Field label="Title" name="title" required autofocus autocomplete="off"/>
      <TextArea label="Blurb" name="blurb" hint="Readers see this first, so no spoilers."/>
      <footer>
        <button type="button" on.click={on.close()}>"Cancel"</button>
        <button class="primary">"Create book"</button>
      </footer>
    </form>
  </dialog.Dialog>
}
