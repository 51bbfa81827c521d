// Where an invitation link leads. A visitor signs in here, and the page reloads at the same
// address.
import router
import ../../../src/invitations
import ../jacket { BookJacket }
import ../layout { Brand, Layout }
import ../sign_in { SignInForm }

view InvitationScreen(book_id: Text, code: Text) at "/join/{book_id}/{code}" in Layout {
  live invitation = await Server.invitations.preview(book_id, code)

  <title>"You're invited to read {@invitation.jacket.title}"</title>
  <main class="welcome">
    <div class="stack">
      <Brand/>
      <p class="eyebrow">"You're invited to be a test reader"</p>
      <BookJacket jacket={@invitation.jacket}>
        <p class="muted">
          "After each chapter you rate your interest and guess what's coming, which unlocks the next. The author sees your name and your reactions, and other readers don't."
        </p>
      </BookJacket>
    </div>
    match @invitation.relation {
      :visitor => <SignInForm/>
      :newcomer => <Accept book_id={book_id} code={code}/>
      :reader => <div class="card stack sign-in">
        <h2>"You've already joined"</h2>
        <a class="button primary" href="/read/{book_id}">"Go to the book"</a>
      </div>
      :removed => <div class="card stack sign-in">
        <h2>"The author has removed you from this book."</h2>
      </div>
      :author => <div class="card stack sign-in">
        <h2>"This is your book"</h2>
        <p>"Your readers will see this page, with a button to join."</p>
        <a class="button" href="/books/{book_id}/readers">"Back to your readers"</a>
      </div>
    }
  </main>
}

view Accept(book_id: Text, code: Text) {
  <div class="card stack sign-in">
    <h2>"Ready to read?"</h2>
    <p>"Go at your own pace. If the book loses you, say so: that helps the author too."</p>
    <button class="primary" on.click={join(book_id, code)}>"Join as a reader"</button>
  </div>
}

// Joining replaces the button, so this has to outlive it.
action join(book_id: Text, code: Text) {
  skip if running

  await Server.invitations.join(book_id, code)
  router.push("/read/{book_id}")
}
