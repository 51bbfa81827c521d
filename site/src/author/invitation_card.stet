// The link that the author sends to her readers.
import browser
import icons { Icon }
import widgets/dialog
import widgets/toasts
import ../../../src/invitations

pub view InvitationCard(book_id: Text, code: Text?) {
  <div class="card stack">
    <hgroup>
      <h2>"Invite readers"</h2>
      <p>"Anyone who has the link can join, and starts at chapter 1."</p>
    </hgroup>
    if code is some(current) {
      <ActiveLink book_id={book_id} code={current}/>
    } else {
      <div class="row">
        <button class="primary" on.click={await Server.invitations.renew(book_id)}>
          <Icon name={icons.link}/>
          "Make an invitation link"
        </button>
      </div>
    }
  </div>
}

view ActiveLink(book_id: Text, code: Text) {
  var origin = ""
  live link = "{@origin}/join/{book_id}/{code}"

  // The server draws the first screen, and doesn't know the address that it's reached by.
  task find_origin { @origin = window.location.origin }

  <div class="row">
    <input class="link-text" aria-label="Invitation link" readonly value={@link}/>
    <button class="primary" on.click={await copy_link(@link)}>
      <Icon name={icons.clipboard}/>
      "Copy link"
    </button>
    <button
      class="ghost"
      on.click={
        if await confirm_end("Make a new link?", "Replace it") {
          await Server.invitations.renew(book_id)
        }
      }
    >
      "New link"
    </button>
    <button
      class="ghost"
      on.click={
        if await confirm_end("Turn off the link?", "Turn it off") {
          await Server.invitations.turn_off(book_id)
        }
      }
    >
      "Turn off"
    </button>
  </div>
}

fn copy_link(link: Str) {
  if await Clipboard.write(link) {
    toasts.show("Link copied.", kind: :success)
  } else {
    toasts.show("Your browser didn't allow that. Select the link and copy it.", kind: :warning)
  }
}

fn confirm_end(question: Str, accept: Str) -> Bool {
  detail = "The link that you've sent will stop working. Those who have joined can carry on."
  await dialog.confirm(question, detail: detail, accept: accept)
}
