// What a line of a paste looks like, which isn't always how it was typed.
import unicode

// `seen` is what `typed` looks like. It has plain hyphens, single spaces between its words, and
// nothing that doesn't show.
pub type Line { typed: Str, pub readonly seen: Text }

// Returns none if it's longer than `max_length`, not counting what's unseen or the space at its
// ends.
pub fn line(typed: Str, max_length: Int) -> Line? {
  var seen = "", length = 0
  for c in unicode.trim_where(typed, c => not shows(c)).chars {
    if is_unseen(c) { continue }
    if length == max_length { return none }
    seen.push_char(if is_typographic_hyphen(c) { '-' } else { c })
    length += 1
  }

  Line { typed, seen: with_single_spaces(seen) }
}

// Returns what was typed for `seen[start..]`, from the first character that shows to the last. That
// one is kept whole, since an emoji may end in parts that show nothing by themselves.
pub fn Line.typed_from(self, start: Int) -> Text {
  if @seen[start..].is_blank() { return "" }

  var places = List<Int>()
  for (at, c) in unicode.char_indices(@typed) {
    if shows(c) { places.push(at) }
  }

  (first, last) = (places[@seen[..start].char_list().count(shows)], places[places.size - 1])
  with_single_spaces(@typed[first..last] + unicode.first_graphemes(@typed[last..], 1))
}

pub fn first_shown(text: Str) -> Char? {
  for c in text.chars {
    if shows(c) { return c }
  }

  none
}

// A word processor may use tabs or no-break spaces. `unicode.words` would also split at U+FEFF,
// which leaves no gap.
fn with_single_spaces(text: Str) -> Text {
  unicode.split_where(text, c => c.is_space()).filter(word => not word.is_empty()).join(" ")
}

pub fn shows(c: Char) -> Bool { not c.is_space() and not is_unseen(c) }

// Whether it shows nothing, not even a gap.
fn is_unseen(c: Char) -> Bool {
  unicode.is_default_ignorable(c) or (unicode.category(c) is :control and not c.is_space())
}

fn is_typographic_hyphen(c: Char) -> Bool { c is '\u{2010}' | '\u{2011}' | '\u{fe63}' | '\u{ff0d}' }
