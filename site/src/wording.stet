// Words that several screens use.
import ../../src/invitations { Jacket }

// What an author has to know before she replaces a later round's chapters.
pub const revising_advice =
  "An added chapter is never compared with an old one. To revise a chapter, edit its copy instead."

// Gives "by Ann", or "Round 2 · by Ann". Nothing tells a first round's readers that there are more.
pub fn byline(jacket: Jacket) -> Text {
  if jacket.round > 1 { "Round {jacket.round} · by {jacket.author}" } else { "by {jacket.author}" }
}

// Gives "Chapter 3", or "Chapter 3: The Letter".
pub fn chapter_name(number: Int, title: Str) -> Text {
  if title.is_blank() { "Chapter {number}" } else { "Chapter {number}: {title}" }
}
