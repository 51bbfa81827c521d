// One chapter's reactions, with buttons to mark each guess and parting note.
import avatar { Avatar }
import icons { Icon }
import ../../../src/feedback { ChapterFeedback, Farewell, GuessId, NoteId, Response }
import ../../../src/rows { Mark }
import ../reaction_parts { QuitText, Rating, ReactionText }
import ../standing_badge { ReturningBadge }
import ../wording { chapter_name }

// Whether marking this guess could change the results.
pub fn needs_mark(feedback: ChapterFeedback, response: Response) -> Bool {
  response.mark is none
    and not feedback.is_too_late
    and not response.is_returning
    and not response.reaction.guess.is_blank()
}

pub view ChapterReactions(book_id: Text, feedback: ChapterFeedback) {
  live number = feedback.number
  live unmarked = feedback.responses
    .filter(it => needs_mark(feedback, it))
    .map(it => GuessId { reader_id: it.reader_id, number: @number })

  <div class="card group">
    <div class="row">
      <h2>{chapter_name(@number, feedback.title)}</h2>
      if feedback.is_too_late {
        <span class="badge twist end">"Twist is out, so these guesses don't count"</span>
      } else if not @unmarked.is_empty() {
        <button
          class="ghost small end"
          aria-label="Mark the rest wrong in chapter {@number}"
          on.click={await Server.feedback.mark_rest_wrong(book_id, @unmarked)}
        >
          "Mark the rest wrong"
        </button>
      }
    </div>
    <ul>
      for it in feedback.responses {
        <Row
          reader={it.reader}
          is_returning={it.is_returning}
          is_to_earlier_draft={it.is_to_earlier_draft}
        >
          view verdict() { <Rating interest={it.reaction.interest}/> }
          view words() { <ReactionText reaction={it.reaction}/> }
          view buttons() {
            if not it.reaction.guess.is_blank() {
              <MarkButtons book_id={book_id} number={@number} response={it}/>
            }
          }
        </Row>
      }
      for it in feedback.farewells {
        <Row
          reader={it.reader}
          is_returning={it.is_returning}
          is_to_earlier_draft={it.is_to_earlier_draft}
        >
          view verdict() { <span class="badge danger">"Gave up here"</span> }
          view words() { <QuitText quit={it.quit}/> }
          view buttons() {
            if it.can_be_marked { <NoteButton book_id={book_id} farewell={it}/> }
          }
        </Row>
      }
    </ul>
  </div>
}

// The frame for all that one reader said at once, whether in a reaction or on giving up.
view Row(
  reader: Text,
  is_returning: Bool,
  is_to_earlier_draft: Bool,
  verdict: view(),
  words: view(),
  buttons: view(),
) {
  <li>
    <Avatar name={reader}/>
    <div class="said">
      <p class="row">
        <strong>{reader}</strong>
        verdict()
        if is_returning { <ReturningBadge/> }
        if is_to_earlier_draft { <span class="badge">"Earlier draft"</span> }
      </p>
      words()
    </div>
    buttons()
  </li>
}

// Pressing the chosen one again takes the mark away.
view MarkButtons(book_id: Text, number: Int, response: Response) {
  live guess = GuessId { reader_id: response.reader_id, number }
  live shown = match Server.feedback.set_mark.pending_for(@guess) {
    some(saving) => saving.mark
    none => response.mark
  }

  fn toggle(mark: Mark) {
    Server.feedback.set_mark(@guess, book_id, if @shown == mark { none } else { mark })
  }

  <div class="marks">
    for mark in Mark.all {
      <button
        class="small mark-{mark.name}"
        aria-label="{response.reader} was {mark.name} after chapter {number}"
        aria-pressed={@shown == mark}
        on.click={toggle(mark)}
      >
        match mark {
          :right => { <Icon name={icons.check}/> "Right" }
          :wrong => { <Icon name={icons.x}/> "Wrong" }
        }
      </button>
    }
  </div>
}

// Most notes aren't guesses, so there's no "Wrong".
view NoteButton(book_id: Text, farewell: Farewell) {
  live note = NoteId { book_id, reader_id: farewell.reader_id }
  live is_right = Server.feedback.mark_note.pending_for(@note)?.is_right else farewell.is_right

  <div class="marks">
    <button
      class="small mark-right"
      aria-label="{farewell.reader}'s parting note was right"
      aria-pressed={@is_right}
      on.click={Server.feedback.mark_note(@note, not @is_right)}
    >
      <Icon name={icons.check}/>
      "Right"
    </button>
  </div>
}
