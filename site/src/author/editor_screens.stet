// Writing a new chapter, and revising one.
import drafts
import editing { Draft }
import router
import widgets/toasts
import ../../../src/books
import ../../../src/chapters { Writing }
import ../layout { Field, TextArea }
import ./book_layout { BookLayout }

view NewChapter(book_id: Text) at "/books/{book_id}/chapters/new" in BookLayout {
  live book = await Server.books.one(book_id)
  var draft = Draft<Writing>.blank()

  fn add(writing: Writing) { await Server.chapters.add(book_id, [writing]) }

  <form
    class="card editor"
    edits={edit @draft}
    key={book_id}
    on.submit={
      await add(form)
      form.reset()
      close_editor(book_id, "Chapter added.")
    }
  >
    <h2>"Chapter {@book.chapter_count + 1}"</h2>
    <WritingFields writing={edit @draft}/>
    <drafts.Autosave name="new chapter"/>
    <footer>
      <button
        type="button"
        on.click={
          form.reset()
          router.push("/books/{book_id}/chapters")
        }
      >
        "Cancel"
      </button>
      <button class="primary">"Add chapter"</button>
    </footer>
  </form>
}

view EditChapter(
  book_id: Text,
  chapter_id: Text,
) at "/books/{book_id}/chapters/edit/{chapter_id}" in BookLayout {
  live chapter = await Server.chapters.one(book_id, chapter_id)
  var draft = Draft.of(@chapter.writing)

  <form
    class="card editor"
    edits={edit @draft}
    key={chapter_id}
    on.submit={
      await Server.chapters.update(book_id, chapter_id, form)
      close_editor(book_id, "Chapter saved.")
    }
  >
    <h2>"Chapter {@chapter.number}"</h2>
    if @chapter.is_opened {
      <p class="alert">
        "Readers have opened this chapter. If you change its text, their reactions stay, labeled as being to an earlier draft."
      </p>
    }
    <WritingFields writing={edit @draft}/>
    <drafts.Autosave name="chapter"/>
    <footer>
      <button
        type="button"
        on.click={
          form.reset()
          router.push("/books/{book_id}/chapters")
        }
      >
        "Cancel"
      </button>
      <button class="primary">"Save"</button>
    </footer>
  </form>
}

fn close_editor(book_id: Str, news: Str) {
  toasts.show(news, kind: :success)
  router.push("/books/{book_id}/chapters")
}

view WritingFields(edit writing: Draft<Writing>) {
  <Field label="Title (optional)" value={edit @writing.title} autocomplete="off"/>
  <TextArea
    label="Text"
    class="manuscript"
    hint="Each line is a paragraph. Put *stars* around italics, and *** on a line for a scene break."
    value={edit @writing.text}
  />
}
