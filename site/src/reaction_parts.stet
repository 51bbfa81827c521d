// How a reaction is shown, to its reader and to the author.
import ../../share/responses { Interest, interest_label }
import ../../src/reading { ShownQuit, ShownReaction }

pub view Rating(interest: Interest) {
  <span class="rating">
    <span class="score heat-{interest}">"{interest}"</span>
    " {interest_label(interest)}"
  </span>
}

pub view ReactionText(reaction: ShownReaction) {
  if not reaction.guess.is_blank() { <blockquote class="guess">{reaction.guess}</blockquote> }
  <Comment text={reaction.comment}/>
}

pub view QuitText(quit: ShownQuit) {
  <blockquote class="guess">{quit.reason.label}</blockquote>
  <Comment text={quit.comment}/>
}

view Comment(text: Str) {
  if not text.is_blank() { <p class="comment">"Note: {text}"</p> }
}
