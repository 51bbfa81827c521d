// Decides which lines of a paste are headings, and what their titles are. A heading is read by what
// it looks like, and its title is all the rest of the line from some place on.
import unicode
import ./appearance

// Every heading begins with one of these, in any case. Each is written here in lower case.
table Form | opening: Str {
  marked   | "#"
  chapter  | "chapter "
  prologue | "prologue"
  epilogue | "epilogue"
}

// A paste is split again at each key, so lines that begin with anything else are passed over
// quickly.
const initials = ascii_set_where(c => Form.all.any(form => form.opening[0] == c.lower_ascii()))

const longest_heading = 120
const signs_after_name: [Str] = [":", "–", "—"]
const signs_after_number: [Str] = [":", "–", "—", "."]
const hyphen = ascii_set("-")
const hyphen_or_space = ascii_set("- ")
const digit = ascii_set("0123456789")
const letter = ascii_set_where(c => c is 'a'..='z' | 'A'..='Z')

const number_words = """
  one two three four five six seven eight nine ten eleven twelve thirteen fourteen fifteen sixteen
  seventeen eighteen nineteen twenty thirty forty fifty sixty seventy eighty ninety hundred
  """

// Returns none unless the line is a heading. One such as "Chapter 3" has "" for its title.
pub fn title_in(typed: Str) -> Text? {
  if not initials.has(try u8.of(Int(try appearance.first_shown(typed)))) { return none }
  line = try appearance.line(typed, longest_heading)
  line.typed_from(try title_start(line.seen))
}

// Returns where the title starts, or none if the text isn't a heading.
fn title_start(text: Str) -> Int? {
  form = try form_of(text)
  after_opening = form.opening.size
  match form {
    :marked => title_after_marks(text)
    :chapter => after_opening + try title_after_number(text[after_opening..])

    // These keep their name in their title, since they're numbered like any chapter.
    :prologue | :epilogue => {
      name_end = first_separator(text, after_opening, signs_after_name).start
      if text[after_opening..name_end].is_blank() { 0 } else { none }
    }
  }
}

fn form_of(text: Str) -> Form? {
  Form.all.first_where(form => text.first_bytes(form.opening.size).lower_ascii() == form.opening)
}

// A single mark makes a title of any words. Deeper marks may be on a part of a chapter, so those
// need a chapter's name after them.
fn title_after_marks(text: Str) -> Int? {
  (marks, some(marked)) = text.cut(' ') else return none
  if not marks.bytes.all(mark => mark == '#') { return none }

  after_marks = marks.size + 1
  if form_of(marked) != :marked and title_start(marked) is some(start) {
    return after_marks + start
  }

  if marks == "#" and marked.chars.any(unicode.is_word_char) { after_marks } else { none }
}

// The text begins with a chapter's number. That has to end it or be followed by punctuation, since
// a sentence may begin with "Chapter one". After digits, a space and a capital letter will do too.
fn title_after_number(text: Str) -> Int? {
  digits_end = end_of_digits(text)
  if text[digits_end..].strip_prefix(" ") is some(words) and starts_with_capital(words) {
    return digits_end
  }

  // Neither a decimal point nor a dash before the number ends it, as in "Chapter - One".
  from = max(digits_end, text.bytes.skip(0, hyphen_or_space))
  separator = first_separator(text, from, signs_after_number)
  if is_number(text[..separator.start]) { separator.end } else { none }
}

// Where any digits that the text begins with end, including their decimal part.
fn end_of_digits(text: Str) -> Int {
  whole_end = text.bytes.skip(0, digit)
  has_decimals =
    whole_end > 0 and text.get(whole_end) == '.' and text.get(whole_end + 1)?.is_digit() == true
  if has_decimals { text.bytes.skip(whole_end + 1, digit) } else { whole_end }
}

fn starts_with_capital(text: Str) -> Bool {
  (capitals, _) = unicode.split_prefix_where(text, unicode.is_upper)
  not capitals.is_empty()
}

data Separator { start: Int, end: Int }

// Finds the first of these signs, or of the dashes that are typed as hyphens, at `from` or later.
// If there's none, it returns an empty one at the text's end.
fn first_separator(text: Str, from: Int, signs: [Str]) -> Separator {
  for start in from..text.size {
    if letter.has(text[start]) { continue }  // This only saves time.
    rest = text.bytes[start..]
    sign = signs.first_where(it => rest.starts_with(it))
    size = sign?.size else typed_dash_size(rest) else continue
    return Separator { start, end: start + size }
  }

  Separator { start: text.size, end: text.size }
}

// A dash may be typed as several hyphens, or as one with a space beside it. A lone hyphen joins two
// words. Returns none unless the text begins with such a dash.
fn typed_dash_size(text: [u8]) -> Int? {
  is_dash = text.starts_with("--") or text.starts_with(" -") or text.starts_with("- ")
  if is_dash { text.skip(1, hyphen) } else { none }
}

// It may be in digits, in Roman numerals or spelled out.
fn is_number(text: Str) -> Bool {
  spelled = text.lower_ascii().replace("-", " ").replace("hundred and ", "hundred ")
  not text.is_empty() and spelled.words().all(is_number_word)
}

fn is_number_word(word: Str) -> Bool {
  (end_of_digits(word) == word.size and word.cut('.').0.parse_digits(10) is not none)
    or word.bytes.all(it => "ivxlc".has(it))
    or number_words.words().any(known => known == word)
}
