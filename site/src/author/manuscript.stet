// Splits a pasted manuscript into chapters, at its headings.
import unicode

pub data Piece { title: Text = "", text: Text = "" }

// `left_out` has the lines that are in no piece, for the author to check.
pub data Split { pieces: List<Piece>, left_out: List<Text> }

const longest_heading = 120
const title_separators: List<Text> = [":", "–", "—", "--", " -", "- "]
const hyphen = ascii_set("-")
const hyphen_or_space = ascii_set("- ")

// A paste is split again at each key, so lines that begin with anything else are passed over
// quickly.
const heading_initials = ascii_set("#CcEePp")

const number_words = """
  one two three four five six seven eight nine ten eleven twelve thirteen fourteen fifteen sixteen
  seventeen eighteen nineteen twenty thirty forty fifty sixty seventy eighty ninety hundred
  """

// Any text before the first heading is a chapter too, so that none is lost. A heading with no text
// under it, as in a table of contents, is left out.
pub fn split(manuscript: Str) -> Split {
  var found = Split { pieces: [], left_out: [] }
  for Section { heading, title, text } in sections(manuscript) {
    if text.chars.any(shows) {
      found.pieces.push(Piece { title, text: unicode.trim(text) })
    } else if heading is some(line) {
      found.left_out.push(line)
    }
  }

  found
}

// A heading, as it was typed, and all that follows it up to the next. The first has no heading.
data Section { heading: Text? = none, title: Text = "", text: Text = "" }

fn sections(manuscript: Str) -> List<Section> {
  var found: List<Section> = [Section {}]
  for line in manuscript.lines() {
    if title_in(line) is some(title) {
      found.push(Section { heading: Text(unicode.trim(line)), title })
    } else {
      found[found.size - 1].text.add("{line}\n")
    }
  }

  found
}

// Returns none unless the line is a heading. One such as "Chapter 3" has "" for its title.
fn title_in(line: Str) -> Text? {
  trimmed = unicode.trim_where(line, c => not shows(c))
  if not heading_initials.has(try trimmed.get(0)) { return none }
  as_typed(try title_by_marks(try as_seen(trimmed)), line)
}

// Returns what the line looks like, with plain hyphens and single spaces, or none if that's too
// long for a heading.
fn as_seen(line: Str) -> Text? {
  var seen = "", length = 0
  for c in line.chars {
    if is_unseen(c) { continue }
    if length == longest_heading { return none }
    seen.push_char(if is_typographic_hyphen(c) { '-' } else { c })
    length += 1
  }

  with_single_spaces(seen)
}

// Returns the end of the line that looks like `title`. Its last character is kept whole, since an
// emoji may end in parts that show nothing by themselves.
fn as_typed(title: Str, line: Str) -> Text {
  if title.is_empty() { return "" }

  var places = List<Int>()
  for (at, c) in unicode.char_indices(line) {
    if shows(c) { places.push(at) }
  }

  (first, last) = (places[places.size - title.char_list().count(shows)], places[places.size - 1])
  with_single_spaces(line[first..last] + unicode.first_graphemes(line[last..], 1))
}

// A word processor may use tabs or no-break spaces. `unicode.words` would also split at U+FEFF,
// which leaves no gap.
fn with_single_spaces(text: Str) -> Text {
  unicode.split_where(text, c => c.is_space()).filter(word => not word.is_empty()).join(" ")
}

fn shows(c: Char) -> Bool { not c.is_space() and not is_unseen(c) }

// Whether it shows nothing, not even a gap.
fn is_unseen(c: Char) -> Bool {
  unicode.is_default_ignorable(c) or (unicode.category(c) is :control and not c.is_space())
}

fn is_typographic_hyphen(c: Char) -> Bool { c is '\u{2010}' | '\u{2011}' | '\u{fe63}' | '\u{ff0d}' }

// The title that this returns is always the end of `heading`, which `as_typed` relies on.
fn title_by_marks(heading: Str) -> Text? {
  (marks, rest) = heading.cut(' ')
  if rest is some(marked) and marks.bytes.all(mark => mark == '#') {
    // Deeper marks may be on a part of a chapter, so those need a chapter's name after them.
    is_title = marks == "#" and marked.chars.any(unicode.is_word_char)
    return title_by_name(marked) else if is_title { Text(marked) } else { none }
  }

  title_by_name(heading)
}

// A prologue or an epilogue keeps its name in its title, since it's numbered like any chapter.
fn title_by_name(heading: Str) -> Text? {
  (name, _) = cut_at_first(heading, title_separators)
  if name.trim().lower_ascii() is "prologue" | "epilogue" { return Text(heading) }
  after_chapter_number(heading)
}

// The number has to end the line or be followed by punctuation, since a sentence may begin with
// "Chapter one". After digits, a space and a capital letter will do too.
fn after_chapter_number(heading: Str) -> Text? {
  if not heading.lower_ascii().starts_with("chapter ") { return none }
  (digits, rest) = cut_after_digits(heading["chapter ".size..])
  if rest.strip_prefix(" ") is some(words) and starts_with_capital(words) { return Text(words) }

  numbered = digits + rest
  (number, title) = cut_at_first(numbered, title_separators + ["."])
  spelled = number.lower_ascii().replace("-", " ").replace("hundred and ", "hundred ")
  if number.is_blank() or not spelled.words().all(is_number) { return none }
  Text(unicode.trim(title))
}

// Returns any digits that the text begins with, and the rest. Their decimal part is in neither.
fn cut_after_digits(text: Str) -> (Str, Str) {
  from text

  (digits, rest) = unicode.split_prefix_where(text, c => c.is_digit())
  after_period = rest.strip_prefix(".") else return (digits, rest)
  (decimals, after_decimals) = unicode.split_prefix_where(after_period, c => c.is_digit())
  (digits, if digits.is_empty() or decimals.is_empty() { rest } else { after_decimals })
}

fn starts_with_capital(text: Str) -> Bool {
  (capitals, _) = unicode.split_prefix_where(text, unicode.is_upper)
  not capitals.is_empty()
}

// A separator that ends in a hyphen takes any more that follow it. Hyphens that the text begins
// with separate nothing, as in "Chapter - One".
fn cut_at_first(text: Str, separators: [Text]) -> (Str, Str) {
  from text

  rest = text.trim_start_chars(hyphen_or_space)
  separator = separators.min_by(it => rest.cut_text(it).0.size) else return (text, "")
  (before, found) = rest.cut_text(separator)
  after = found else return (text, "")
  (
    text[..text.size - rest.size + before.size],
    if separator.ends_with("-") { after.trim_start_chars(hyphen) } else { after },
  )
}

fn is_number(word: Str) -> Bool {
  word.parse_digits(10) is not none
    or word.bytes.all(letter => "ivxlc".has(letter))
    or number_words.words().any(known => known == word)
}
