// Words that several screens use.

// Gives "Chapter 3", or "Chapter 3: The Letter".
pub fn chapter_name(number: Int, title: Str) -> Text {
  if title.is_blank() { "Chapter {number}" } else { "Chapter {number}: {title}" }
}
