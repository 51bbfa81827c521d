// The buttons for giving up, and the dialog that asks a reader whether they mean it, and why.
import notices
import widgets/dialog
import ../../../share/responses { QuitReason }
import ../../../src/quitting
import ../../../src/reading { Bookmark }
import ../layout { TextArea }

const unsealed_hint = "This starts as what you had typed. Change it as you like."

fn may_give_up(bookmark: Bookmark, number: Int) -> Bool {
  number == bookmark.progress.opened and bookmark.standing is :reading | :caught_up
}

// A second button for the screen's `GivingUp`, which it reaches by submitting that view's form.
// They can't share a var in the screen: once a click has changed a var round the reaction form,
// Stet no longer puts that form's typing back after a reload.
pub view GiveUpShortcut(bookmark: Bookmark, number: Int) {
  if may_give_up(bookmark, number) {
    <div class="end"><button class="ghost" form="giving-up">"Give up here"</button></div>
  }
}

// Draw this once, below the chapter. `unsealed` is what they typed in its reaction form.
pub view GivingUp(bookmark: Bookmark, number: Int, unsealed: Text) {
  var is_asking = false
  var has_given_up = false

  // Stet quotes the text of a form that has gone, as possibly lost. But by now they've sent as much
  // of it as they wanted to.
  task dismiss_quotes {
    run while @has_given_up
    restart on notices.all

    for notice in notices.all {
      if notice.kind is :text_removed { notice.choose(:dismiss) }
    }
  }

  if not may_give_up(bookmark, number) { return }

  <form id="giving-up" on.submit={@is_asking = true}>
    <button class="ghost">"I'm giving up"</button>
  </form>
  if @is_asking {
    <GiveUpDialog
      bookmark={bookmark}
      number={number}
      unsealed={if bookmark.progress.has_reacted { "" } else { unsealed }}
      on.give_up={@has_given_up = true}
      on.close={@is_asking = false}
    />
  }
}

view GiveUpDialog(bookmark: Bookmark, number: Int, unsealed: Text, on.give_up, on.close) {
  // The parting note starts as this. It doesn't follow `unsealed`, so that nothing but the reader
  // changes the note.
  var unsealed_at_start = unsealed

  <dialog.Dialog aria-label="Give up" on.close={on.close()}>
    // allow(unchecked-edit): the note starts from what was typed, and replaces nothing that's saved.
    <form
      on.submit={
        await Server.quitting.give_up(bookmark.book_id, number, form)
        await on.give_up()
      }
    >
      <hgroup>
        <h2>"Give up at chapter {number}?"</h2>
        <p>
          "Knowing where you stopped is a real help to {bookmark.jacket.author}. It's final, though. If you only need a break, your place will keep."
        </p>
      </hgroup>
      <fieldset name="reason" class="reasons">
        <legend>"What's the main reason?"</legend>
        for reason in QuitReason.all {
          <label>
            <input type="radio" name="reason" value={reason.name} required/>{reason.label}
          </label>
        }
      </fieldset>
      <TextArea
        label="Anything to add? (optional)"
        name="comment"
        value={@unsealed_at_start}
        hint={if @unsealed_at_start.is_empty() { "" } else { unsealed_hint }}
      />
      <footer>
        <button type="button" on.click={on.close()}>"Keep reading"</button>
        <button class="danger">"Give up for good"</button>
      </footer>
    </form>
  </dialog.Dialog>
}
