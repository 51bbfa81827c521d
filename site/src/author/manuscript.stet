// Splits a pasted manuscript into chapters, at its headings.
import unicode
import ./appearance { shows }
import ./headings { title_in }

pub data Piece { title: Text = "", text: Text = "" }

// `left_out` has the lines that are in no piece, for the author to check.
pub data Split { pieces: List<Piece>, left_out: List<Text> }

// Any text before the first heading is a chapter too, so that none is lost. A heading with no text
// under it, as in a table of contents, is left out.
pub fn split(manuscript: Str) -> Split {
  var found = Split { pieces: [], left_out: [] }
  for Section { heading, title, text } in sections(manuscript) {
    if text.chars.any(shows) {
      found.pieces.push(Piece { title, text: unicode.trim(text) })
    } else if heading is some(line) {
      found.left_out.push(line)
    }
  }

  found
}

// A heading, as it was typed, and all that follows it up to the next. The first has no heading.
data Section { heading: Text? = none, title: Text = "", text: Text = "" }

fn sections(manuscript: Str) -> List<Section> {
  var found: List<Section> = [Section {}]
  for line in manuscript.lines() {
    if title_in(line) is some(title) {
      found.push(Section { heading: Text(unicode.trim(line)), title })
    } else {
      found[found.size - 1].text.add("{line}\n")
    }
  }

  found
}
