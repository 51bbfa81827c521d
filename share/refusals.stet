// The code of a refusal that the page answers with a question, and doesn't just show.
pub const would_move_on = "would_move_on"
