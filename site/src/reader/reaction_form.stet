// What a reader is asked at the end of a chapter.
import icons { Icon }
import notices
import widgets/dialog
import ../../../share/responses { Interest, QuitReason, interest_label }
import ../../../src/quitting
import ../../../src/reading { Bookmark }
import ../layout { TextArea }

const ratings: [Interest] = [1, 2, 3, 4, 5]
const carried_over = "This starts as what you had typed. Change it as you like."

// It copies what's typed to `guess` and `comment`, for a reader who gives up instead.
pub view ReactionForm(bookmark: Bookmark, number: Int, edit guess: Text, edit comment: Text) {
  live is_ending = bookmark.jacket.is_complete and number == bookmark.jacket.chapter_count

  <form class="card" on.submit={await Server.reading.react(bookmark.book_id, number, form)}>
    <h2>
      {if @is_ending { "That's the end" } else { "Before you turn the page" }}
    </h2>
    <fieldset name="interest">
      <legend>
        if @is_ending { "How did the ending hold you?" } else { "How much do you want to read on?" }
      </legend>
      <div class="ratings">
        for interest in ratings {
          <label>
            <input
              type="radio"
              name="interest"
              value="{interest}"
              aria-label={interest_label(interest)}
              required
            />
            <strong>"{interest}"</strong>
            {interest_label(interest)}
          </label>
        }
      </div>
    </fieldset>
    if not @is_ending {
      <TextArea
        label="What do you think is coming?"
        name="guess"
        on.input={@guess = value}
        hint="Wild guesses are welcome."
      />
    }
    <TextArea
      label="A note to {bookmark.jacket.author} (optional)"
      name="comment"
      on.input={@comment = value}
    />
    <p class="muted with-icon">
      <Icon name={icons.lock_keyhole}/>
      "Once it's sealed, your reaction can never be changed."
    </p>
    <footer><button class="primary">"Seal my reaction"</button></footer>
  </form>
}

// It's only drawn while the reader may give up. Their parting note starts as `unsealed`.
pub view GiveUpButton(bookmark: Bookmark, label: Str, unsealed: Text) {
  // The chapter that they were on when they pressed it.
  var asking_at: Int? = none
  var has_given_up = false

  // Stet quotes the text of a form that has gone, as possibly lost. But by now they've sent as much
  // of it as they wanted to.
  task dismiss_quotes {
    run while @has_given_up
    restart on notices.all

    for notice in notices.all {
      if notice.kind is :text_removed { notice.choose(:dismiss) }
    }
  }

  if bookmark.standing is :reading | :caught_up {
    <button class="ghost" on.click={@asking_at = bookmark.progress.opened}>{label}</button>
    if @asking_at is some(number) {
      <GiveUpDialog
        bookmark={bookmark}
        number={number}
        unsealed={unsealed}
        on.give_up={@has_given_up = true}
        on.close={@asking_at = none}
      />
    }
  }
}

view GiveUpDialog(bookmark: Bookmark, number: Int, unsealed: Text, on.give_up, on.close) {
  // This doesn't follow `unsealed`, so that nothing but the reader changes the note.
  var first_words = unsealed

  <dialog.Dialog aria-label="Give up" on.close={on.close()}>
    // allow(unchecked-edit): the note starts from what was typed, and replaces nothing that's saved.
    <form
      on.submit={
        await Server.quitting.give_up(bookmark.book_id, number, form)
        await on.give_up()
      }
    >
      <hgroup>
        <h2>"Give up at chapter {number}?"</h2>
        <p>
          "Knowing where you stopped is a real help to {bookmark.jacket.author}. It's final, though. If you only need a break, your place will keep."
        </p>
      </hgroup>
      <fieldset name="reason" class="reasons">
        <legend>"What's the main reason?"</legend>
        for reason in QuitReason.all {
          <label>
            <input type="radio" name="reason" value={reason.name} required/>{reason.label}
          </label>
        }
      </fieldset>
      <TextArea
        label="Anything to add? (optional)"
        name="comment"
        value={@first_words}
        hint={if @first_words.is_empty() { "" } else { carried_over }}
      />
      <footer>
        <button type="button" on.click={on.close()}>"Keep reading"</button>
        <button class="danger">"Give up for good"</button>
      </footer>
    </form>
  </dialog.Dialog>
}
