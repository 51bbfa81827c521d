// One chapter's reactions, with buttons to mark each guess and parting note.
import avatar { Avatar }
import icons { Icon }
import ../../../src/feedback { ChapterFeedback, Farewell, GuessId, NoteId, Response }
import ../../../src/rows { Mark }
import ../reaction_parts { QuitText, Rating, ReactionText }
import ../standing_badge { ReturningBadge }
import ../wording { chapter_name }

// Whether marking this guess could change the results.
pub fn needs_mark(feedback: ChapterFeedback, response: Response) -> Bool {
  response.mark is none
    and not feedback.is_too_late
    and not response.is_returning
    and not response.reaction.guess.is_blank()
}

pub view ChapterReactions(book_id: Text, feedback: ChapterFeedback) {
  live number = feedback.number
  live unmarked = feedback.responses
    .filter(it => needs_mark(feedback, it))
    .map(it => GuessId { reader_id: it.reader_id, number: @number })

  <div class="card group">
    <div class="row">
      <h2>{chapter_name(@number, feedback.title)}</h2>
      if feedback.is_too_late {
        <span class="badge twist end">"Twist is out, so these guesses don't count"</span>
      } else if not @unmarked.is_empty() {
        <button
          class="ghost small end"
          aria-label="Mark the rest wrong in chapter {@number}"
          on.click={await Server.feedback.mark_rest_wrong(book_id, @unmarked)}
        >
          "Mark the rest wrong"
        </button>
      }
    </div>
    <ul>
      for response in feedback.responses {
        <ResponseRow book_id={book_id} number={@number} response={response}/>
      }
      for farewell in feedback.farewells { <FarewellRow book_id={book_id} farewell={farewell}/> }
    </ul>
  </div>
}

view ResponseRow(book_id: Text, number: Int, response: Response) {
  <li>
    <Avatar name={response.reader}/>
    <div class="said">
      <p class="row">
        <strong>{response.reader}</strong>
        <Rating interest={response.reaction.interest}/>
        if response.is_returning { <ReturningBadge/> }
        if response.is_to_earlier_draft { <span class="badge">"Earlier draft"</span> }
      </p>
      <ReactionText reaction={response.reaction}/>
    </div>
    if not response.reaction.guess.is_blank() {
      <MarkButtons book_id={book_id} number={number} response={response}/>
    }
  </li>
}

// Pressing the chosen one again takes the mark away.
view MarkButtons(book_id: Text, number: Int, response: Response) {
  live guess = GuessId { reader_id: response.reader_id, number }
  live shown = match Server.feedback.set_mark.pending_for(@guess) {
    some(saving) => saving.mark
    none => response.mark
  }

  fn toggle(mark: Mark) {
    Server.feedback.set_mark(@guess, book_id, if @shown == mark { none } else { mark })
  }

  <div class="marks">
    for mark in Mark.all {
      <button
        class="small mark-{mark.name}"
        aria-label="{response.reader} was {mark.name} after chapter {number}"
        aria-pressed={@shown == mark}
        on.click={toggle(mark)}
      >
        match mark {
          :right => { <Icon name={icons.check}/> "Right" }
          :wrong => { <Icon name={icons.x}/> "Wrong" }
        }
      </button>
    }
  </div>
}

view FarewellRow(book_id: Text, farewell: Farewell) {
  <li>
    <Avatar name={farewell.reader}/>
    <div class="said">
      <p class="row">
        <strong>{farewell.reader}</strong><span class="badge danger">"Gave up here"</span>
        if farewell.is_returning { <ReturningBadge/> }
        if farewell.is_to_earlier_draft { <span class="badge">"Earlier draft"</span> }
      </p>
      <QuitText quit={farewell.quit}/>
    </div>
    if farewell.can_be_marked { <NoteButton book_id={book_id} farewell={farewell}/> }
  </li>
}

// Most notes aren't guesses, so there's no "Wrong".
view NoteButton(book_id: Text, farewell: Farewell) {
  live note = NoteId { book_id, reader_id: farewell.reader_id }
  live is_right = Server.feedback.mark_note.pending_for(@note)?.is_right else farewell.is_right

  <div class="marks">
    <button
      class="small mark-right"
      aria-label="{farewell.reader}'s parting note was right"
      aria-pressed={@is_right}
      on.click={Server.feedback.mark_note(@note, not @is_right)}
    >
      <Icon name={icons.check}/>
      "Right"
    </button>
  </div>
}
