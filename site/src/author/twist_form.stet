// Where the author notes her twist.
import editing { Draft }
import icons { Icon }
import widgets/toasts
import ../../../src/chapters { ListedChapter }
import ../../../src/twists { TwistNote }
import ../layout { TextArea }
import ../wording { chapter_name }

pub view TwistForm(book_id: Text, note: TwistNote, listed: List<ListedChapter>) {
  var draft = Draft.of(note)

  <form
    class="card"
    edits={edit @draft}
    key={book_id}
    on.submit={
      await Server.twists.update(book_id, form)
      toasts.show("Twist saved.", kind: :success)
    }
  >
    <hgroup>
      <h3 class="with-icon"><Icon name={icons.sparkles} class="twist-icon"/>"The twist"</h3>
      <p>"Only you can see this."</p>
    </hgroup>
    <label>
      "Revealed in"
      <select value={edit @draft.chapter_id}>
        <option value="">"Not chosen yet"</option>
        for chapter in listed key chapter.heading.id {
          <option value={chapter.heading.id}>
            {chapter_name(chapter.number, chapter.heading.title)}
          </option>
        }
      </select>
    </label>
    <TextArea
      label="What's the twist?"
      hint="You'll have this beside you as you mark guesses."
      value={edit @draft.summary}
    />
    <footer><button>"Save twist"</button></footer>
  </form>
}
