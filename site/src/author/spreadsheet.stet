// Every reaction to a book, and every quit, as a file for a spreadsheet.
import csv
import ../../../share/responses { Interest, QuitReason }
import ../../../src/feedback { ChapterFeedback, Farewell, Response }
import ../../../src/rows { Mark }

table Column | heading: Str {
  chapter    | "Chapter"
  title      | "Title"
  reader     | "Reader"
  interest   | "Interest"
  guess      | "Guess"
  mark       | "Mark"
  reason     | "Gave up because"
  note       | "Note"
  draft      | "Draft"
  returning  | "Returning"
}

pub fn reactions_csv(feedback: [ChapterFeedback]) -> Text {
  var sheet = csv.Writer.for_people(',')
  sheet.write_row(Column.all.map(column => Text(column.heading)))
  for chapter in feedback {
    for row in chapter.responses.map(response_row) + chapter.farewells.map(farewell_row) {
      sheet.write_row(Column.all.map(column => cell(chapter, row, column)))
    }
  }

  "\u{feff}{sheet.take_text()}"  // Excel needs this mark to read it as UTF-8.
}

fn cell(chapter: ChapterFeedback, row: Row, column: Column) -> Text {
  match column {
    :chapter => "{chapter.number}"
    :title => chapter.title
    :reader => row.reader
    :interest => if row.interest is some(rating) { "{rating}" } else { "" }
    :guess => row.guess
    :mark if row.mark == :right and chapter.is_too_late => "right, but too late"
    :mark => row.mark?.name else ""
    :reason => row.reason?.label else ""
    :note => row.note
    :draft => if row.is_to_earlier_draft { "earlier" } else { "" }
    :returning => if row.is_returning { "Returning" } else { "" }
  }
}

// A reaction has an interest and a guess, and a quit has a reason.
data Row {
  reader: Text,
  interest: Interest? = none,
  guess: Text = "",
  reason: QuitReason? = none,
  note: Text,
  mark: Mark?,
  is_to_earlier_draft: Bool,
  is_returning: Bool,
}

// A new field won't compile until it's listed in these two, so that the file can't miss one
// unnoticed.
fn response_row(response: Response) -> Row {
  Response { reader_id: _, reader, is_returning, reaction, mark, is_to_earlier_draft } = response
  Row {
    reader,
    interest: reaction.interest,
    guess: reaction.guess,
    note: reaction.comment,
    mark,
    is_to_earlier_draft,
    is_returning,
  }
}

fn farewell_row(farewell: Farewell) -> Row {
  Farewell {
    reader_id: _,
    reader,
    is_returning,
    quit,
    can_be_marked: _,
    is_right,
    is_to_earlier_draft,
  } = farewell

  Row {
    reader,
    reason: quit.reason,
    note: quit.comment,
    mark: if is_right { :right } else { none },
    is_to_earlier_draft,
    is_returning,
  }
}
