// Goes around each of an author's screens for one book.
import router
import ../../../src/books
import ../../../src/rounds
import ../layout { Shell }
import ./round_bar { RoundBar }

pub view BookLayout(book_id: Text, children: view()) at "/books/{book_id}" in Shell {
  live book = await Server.books.one(book_id)
  live all_rounds = await Server.rounds.list(book_id)

  <title>{@book.details.title}</title>
  <div class="book-header">
    <h1>{@book.details.title}</h1>
    <RoundBar book_id={book_id} rounds={@all_rounds}/>
    <nav aria-label="This book">
      <SectionLink to="/books/{book_id}" section="">"Results"</SectionLink>
      <SectionLink to="/books/{book_id}/reactions" section="reactions">"Reactions"</SectionLink>
      <SectionLink to="/books/{book_id}/chapters" section="chapters">"Chapters"</SectionLink>
      <SectionLink to="/books/{book_id}/readers" section="readers">"Readers"</SectionLink>
      <SectionLink to="/books/{book_id}/settings" section="settings">"Settings"</SectionLink>
    </nav>
  </div>
  children()
}

view SectionLink(to: Href, section: Str, children: view()) {
  live is_current = (router.segments().get(2) else "") == section

  <a href={to} aria-current={if @is_current { "page" }}>
    children()
  </a>
}
