// A reader's table of contents, with what they said about each chapter.
import icons { Icon }
import ../../../src/reading { OpenedChapter }
import ../jacket { BookJacket }
import ../layout { Shell }
import ../reaction_parts { QuitText, Rating, ReactionText }
import ../wording { chapter_name }
import ./next_step { NextStep }

view ReadingJournal(book_id: Text) at "/read/{book_id}" in Shell {
  live journal = await Server.reading.journal(book_id)
  live bookmark = @journal.bookmark
  live unopened = @bookmark.jacket.chapter_count - @bookmark.progress.opened

  <title>{@bookmark.jacket.title}</title>
  <div class="journal">
    <BookJacket jacket={@bookmark.jacket}><NextStep bookmark={@bookmark}/></BookJacket>
    <h2>"Your reading journal"</h2>
    <ol class="entries">
      for chapter in @journal.chapters { <Entry book_id={book_id} chapter={chapter}/> }
      if @journal.quit is some(quit) {
        <li><p class="eyebrow">"Why you gave up"</p><QuitText quit={quit}/></li>
      }
      if @unopened > 0 {
        <li class="locked">
          <p class="muted with-icon">
            <Icon name={icons.lock_keyhole}/>
            {@unopened.with_noun("unopened chapter", "unopened chapters")}
          </p>
        </li>
      }
    </ol>
  </div>
}

view Entry(book_id: Text, chapter: OpenedChapter) {
  <li>
    <div class="row">
      <a href="/read/{book_id}/{chapter.number}">{chapter_name(chapter.number, chapter.title)}</a>
      if chapter.reaction is some(reaction) {
        <div class="end"><Rating interest={reaction.interest}/></div>
      }
    </div>
    if chapter.reaction is some(reaction) { <ReactionText reaction={reaction}/> }
  </li>
}
