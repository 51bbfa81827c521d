// Adding many chapters at once, from a pasted manuscript.
import calls
import router
import widgets/toasts
import ../../../share/sizes { max_call_bytes }
import ../../../src/books
import ../../../src/chapters { Writing }
import ../../../src/rows { ChapterTitle, Prose }
import ../layout { TextArea }
import ../wording { chapter_name, revising_advice }
import ./book_layout { BookLayout }
import ./manuscript { Piece }

view PasteManuscript(book_id: Text) at "/books/{book_id}/chapters/paste" in BookLayout {
  live book = await Server.books.one(book_id)
  var pasted = ""
  live split = manuscript.split(@pasted)
  live pieces = @split.pieces
  live found = @pieces.size.with_noun("chapter", "chapters")

  <form
    class="card editor"
    on.submit={
      news = "{@found} added."
      await add_chapters(book_id, @pieces)
      @pasted = ""
      toasts.show(news, kind: :success)
      router.push("/books/{book_id}/chapters")
    }
  >
    <h2>"Paste a manuscript"</h2>
    if @book.round > 1 { <p class="alert warning">{revising_advice}</p> }
    <TextArea
      label="Manuscript"
      class="manuscript"
      hint="It's split at lines such as “Chapter 3”, “Chapter Three: The Letter”, “Prologue” or “# The Letter”."
      value={edit @pasted}
    />
    if not @split.left_out.is_empty() { <LinesLeftOut lines={@split.left_out}/> }
    <ol class="list found" aria-label="Chapters found">
      for index, piece in @pieces key index {
        <li>
          <div>
            {chapter_name(@book.chapter_count + index + 1, piece.title)}
            <small>{opening_of(piece.text)}</small>
          </div>
        </li>
      }
    </ol>
    <footer>
      <button type="button" on.click={router.push("/books/{book_id}/chapters")}>"Cancel"</button>
      <button class="primary" disabled={@pieces.is_empty()}>"Add {@found}"</button>
    </footer>
  </form>
}

view LinesLeftOut(lines: List<Text>) {
  <div class="alert warning lines-left-out">
    <div>
      <p>
        "These lines will be left out, since they look like headings with no text under them. To keep one, put something before it, such as a quotation mark."
      </p>
      <ul>
        for index, line in lines key index { <li>{line}</li> }
      </ul>
    </div>
  </div>
}

fn opening_of(text: Str) -> Text {
  opening = text.first_bytes(90)
  if opening.size < text.size { "{opening}…" } else { Text(opening) }
}

// What's plainly too large isn't uploaded. A call is a little larger than its text, though, so the
// server may still refuse it.
fn add_chapters(book_id: Text, pieces: List<Piece>) {
  too_large =
    calls.invalid("One paste can add up to {max_call_bytes / 1_000_000} MB. Paste it in parts.")
  if pieces.sum(piece => piece.text.size) > max_call_bytes { fail too_large }
  await Server.chapters.add(book_id, pieces.map(as_writing)) catch refusal {
    fail if refusal.status == 413 { too_large } else { refusal }
  }
}

fn as_writing(piece: Piece) -> Writing {
  // A heading's length goes by what shows, but a title's limit counts every character.
  title = ChapterTitle.of(piece.title) else fail calls.invalid(
    "The title “{piece.title}” is over 120 characters, counting some that show nothing. Type it again."
  )
  text = Prose.of(piece.text)
    else fail calls.invalid("A chapter is over 200,000 characters. Add a heading to split it.")

  Writing { title, text }
}
