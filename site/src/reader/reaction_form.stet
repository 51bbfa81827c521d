// What a reader is asked at the end of a chapter.
import icons { Icon }
import ../../../share/responses { Interest, interest_label }
import ../../../src/reading { Bookmark }
import ../layout { TextArea }

const ratings: [Interest] = [1, 2, 3, 4, 5]

// It keeps `unsealed` up to date with the guess and the note that have been typed. That's plain
// text, since Stet doesn't put typing back after a reload if its handler has changed a record.
pub view ReactionForm(bookmark: Bookmark, number: Int, edit unsealed: Text) {
  live is_ending = bookmark.jacket.is_complete and number == bookmark.jacket.chapter_count
  var guess = ""
  var comment = ""

  fn update_unsealed() {
    @unsealed = [@guess, @comment].filter(it => not it.is_blank()).join("\n")
  }

  <form class="card" on.submit={await Server.reading.react(bookmark.book_id, number, form)}>
    <h2>
      {if @is_ending { "That's the end" } else { "Before you turn the page" }}
    </h2>
    <fieldset name="interest">
      <legend>
        if @is_ending { "How did the ending hold you?" } else { "How much do you want to read on?" }
      </legend>
      <div class="ratings">
        for interest in ratings {
          <label>
            <input
              type="radio"
              name="interest"
              value="{interest}"
              aria-label={interest_label(interest)}
              required
            />
            <strong>"{interest}"</strong>
            {interest_label(interest)}
          </label>
        }
      </div>
    </fieldset>
    if not @is_ending {
      <TextArea
        label="What do you think is coming?"
        name="guess"
        on.input={
          @guess = value
          update_unsealed()
        }
        hint="Wild guesses are welcome."
      />
    }
    <TextArea
      label="A note to {bookmark.jacket.author} (optional)"
      name="comment"
      on.input={
        @comment = value
        update_unsealed()
      }
    />
    <p class="muted with-icon">
      <Icon name={icons.lock_keyhole}/>
      "Once it's sealed, your reaction can never be changed."
    </p>
    <footer><button class="primary">"Seal my reaction"</button></footer>
  </form>
}
