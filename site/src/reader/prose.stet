// Sets a chapter's text as a book would.
import unicode

data Span { text: Text, is_italic: Bool }

pub view Prose(text: Str) {
  <div class="prose">
    for index, line in text.lines() key index {
      if line.is_blank() { continue }
      if is_scene_break(line) {
        <hr/>
      } else {
        <p dir="auto">
          for at, span in spans(unicode.trim(line)) key at {
            if span.is_italic { <em>{span.text}</em> } else { {span.text} }
          }
        </p>
      }
    }
  </div>
}

fn is_scene_break(line: Str) -> Bool {
  marks = unicode.words(line).join("")
  marks == "#" or (marks.size >= 3 and marks.bytes.all(mark => "*-#~".has(mark)))
}

// Stars that don't pair up around some words are shown as they were typed.
fn spans(line: Str) -> List<Span> {
  parts = line.split('*').list()
  var found = List<Span>()
  for index, part in parts {
    is_italic = index % 2 == 1
    if is_italic and (index == parts.size - 1 or part.is_empty() or unicode.trim(part) != part) {
      return [Span { text: line, is_italic: false }]
    }

    found.push(Span { text: part, is_italic })
  }

  found
}
