// A book's title and blurb.
import editing { Draft }
import widgets/toasts
import ../../../src/books { OwnBook }
import ../layout { Field, TextArea }
import ./book_layout { BookLayout }

view Settings(book_id: Text) at "/books/{book_id}/settings" in BookLayout {
  live book = await Server.books.one(book_id)

  <DetailsForm book={@book}/>
}

view DetailsForm(book: OwnBook) {
  var draft = Draft.of(book.details)

  <form
    class="card short-form"
    edits={edit @draft}
    key={book.id}
    on.submit={
      await Server.books.update(book.id, form)
      toasts.show("Saved.", kind: :success)
    }
  >
    <h2>"What readers see first"</h2>
    <Field label="Title" value={edit @draft.title} required/>
    <TextArea label="Blurb" value={edit @draft.blurb} hint="No spoilers here."/>
    <footer><button class="primary">"Save"</button></footer>
  </form>
}
