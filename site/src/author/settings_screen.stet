// A book's title and blurb, and deleting it.
import calls { Seen }
import editing { Draft }
import router
import widgets/dialog
import widgets/toasts
import ../../../src/books { OwnBook }
import ../layout { Field, TextArea }
import ./book_layout { BookLayout }

view Settings(book_id: Text) at "/books/{book_id}/settings" in BookLayout {
  live book = await Server.books.one(book_id)

  <DetailsForm book={@book}/>
  <DeleteBook book={@book}/>
}

view DetailsForm(book: OwnBook) {
  var draft = Draft.of(book.details)

  <form
    class="card short-form"
    edits={edit @draft}
    key={book.id}
    on.submit={
      await Server.books.update(book.id, form)
      toasts.show("Saved.", kind: :success)
    }
  >
    <h2>"What readers see first"</h2>
    <Field label="Title" value={edit @draft.title} required/>
    <TextArea label="Blurb" value={edit @draft.blurb} hint="No spoilers here."/>
    <footer><button class="primary">"Save"</button></footer>
  </form>
}

view DeleteBook(book: OwnBook) {
  live decision = calls.deciding_on(book)
  live noun: Str = if book.has_other_rounds { "round" } else { "book" }

  fn ask() {
    question: Text = if book.has_other_rounds {
      "Delete round {book.round} of {book.details.title}?"
    } else {
      "Delete {book.details.title}?"
    }

    detail = "Its chapters and every reaction go with it. This can't be undone."
    if await dialog.confirm(
      question,
      detail: detail,
      accept: "Delete for good",
      is_destructive: true,
    ) {
      delete_book(@decision.seen)
    }
  }

  <div class="card stack short-form">
    <hgroup>
      <h2>"Delete this {@noun}"</h2>
      <p>
        "It leaves your shelf and your readers' shelves."
        if book.has_other_rounds { " The other rounds stay as they are." }
      </p>
    </hgroup>
    <div class="row"><button class="danger" on.click={await ask()}>"Delete {@noun}"</button></div>
  </div>
}

// This screen goes with the book, so the action has to outlive it.
action delete_book(seen: Seen<OwnBook>) {
  skip if running

  await Server.books.delete(seen)
  router.replace("/")
}
