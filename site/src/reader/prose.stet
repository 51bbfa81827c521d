// Sets a chapter's text as a book would.
import unicode

data Span { text: Text, is_italic: Bool }

pub view Prose(text: Str) {
  <div class="prose">
    for index, line in text.lines() key index {
      if line.is_blank() { continue }
      if is_scene_break(line) {
        <hr/>
      } else {
        <p dir="auto">
          for at, span in spans(unicode.trim(line)) key at {
            if span.is_italic { <em>{span.text}</em> } else { {span.text} }
          }
        </p>
      }
    }
  </div>
}

fn is_scene_break(line: Str) -> Bool {
  marks = unicode.words(line).join("")
  marks == "#" or (marks.size >= 3 and marks.bytes.all(mark => "*-#~".has(mark)))
}

// Stars that don't pair up around some words are shown as they were typed.
fn spans(line: Str) -> List<Span> {
  parts = line.split('*').list()
  var found = List<Span>()
  for index, part in parts {
    is_italic = index % 2 == 1
    if is_italic
        and (index == parts.size - 1 or not is_emphasis(parts[index - 1], part, parts[index + 1])) {
      return [Span { text: line, is_italic: false }]
    }

    found.push(Span { text: part, is_italic })
  }

  found
}

// Whether the stars on each side of `inside` make a pair. One in the middle of a word only pairs
// with another in that word, since it may stand for a letter.
fn is_emphasis(before: Str, inside: Str, after: Str) -> Bool {
  if inside.is_empty() or unicode.trim(inside) != inside { return false }
  (_, word_start) = unicode.split_suffix_where(before, is_in_word)
  (word_end, _) = unicode.split_prefix_where(after, is_in_word)
  if word_start.is_empty() and word_end.is_empty() { return true }
  unicode.words(inside).size == 1 and is_one_word(word_start + inside + word_end)
}

// Punctuation may come before or after a word, but only an apostrophe can be inside it.
fn is_one_word(text: Str) -> Bool {
  unicode
    .trim_where(text, c => not is_in_word(c)).chars
    .all(c => c is '\'' | '’' or not unicode.is_punctuation_or_symbol(c))
}

// An emoji may end in an unseen mark, which Unicode counts as part of a word.
fn is_in_word(c: Char) -> Bool {
  unicode.is_word_char(c) and not unicode.is_default_ignorable(c)
}
