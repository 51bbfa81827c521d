// Every reaction to a book, and every quit, as a file for a spreadsheet.
import csv
import ../../../src/feedback { ChapterFeedback, Farewell, Response }
import ../../../src/rows { Mark }

// A reaction has an interest and a guess, and a quit has a reason.
data Row {
  chapter: Text,
  title: Text,
  reader: Text,
  interest: Text = "",
  guess: Text = "",
  mark: Text,
  reason: Text = "",
  note: Text = "",
  draft: Text,
  returning: Text,
}

// This is written like any other row, so each cell is under its heading.
const header = Row {
  chapter: "Chapter",
  title: "Title",
  reader: "Reader",
  interest: "Interest",
  guess: "Guess",
  mark: "Mark",
  reason: "Gave up because",
  note: "Note",
  draft: "Draft",
  returning: "Returning",
}

pub fn reactions_csv(feedback: [ChapterFeedback]) -> Text {
  var sheet = csv.Writer.for_people(',')
  write(edit sheet, header)
  for chapter in feedback {
    for it in chapter.responses { write(edit sheet, response_row(chapter, it)) }
    for it in chapter.farewells { write(edit sheet, farewell_row(chapter, it)) }
  }

  "\u{feff}{sheet.take_text()}"  // Excel needs this mark to read it as UTF-8.
}

// Here and below, a new field won't compile until it's listed, so that the file can't miss one
// unnoticed.
fn write(edit sheet: csv.Writer, take row: Row) {
  Row { chapter, title, reader, interest, guess, mark, reason, note, draft, returning } = take row
  sheet.write_row([chapter, title, reader, interest, guess, mark, reason, note, draft, returning])
}

fn response_row(chapter: ChapterFeedback, response: Response) -> Row {
  Response { reader_id: _, reader, is_returning, reaction, mark, is_to_earlier_draft } = response
  Row {
    ..shared_cells(chapter, reader, mark, is_to_earlier_draft, is_returning),
    interest: "{reaction.interest}",
    guess: reaction.guess,
    note: reaction.comment,
  }
}

fn farewell_row(chapter: ChapterFeedback, farewell: Farewell) -> Row {
  Farewell {
    reader_id: _,
    reader,
    is_returning,
    quit,
    can_be_marked: _,
    is_right,
    is_to_earlier_draft,
  } = farewell

  mark: Mark? = if is_right { :right } else { none }
  Row {
    ..shared_cells(chapter, reader, mark, is_to_earlier_draft, is_returning),
    reason: quit.reason.label,
    note: quit.comment,
  }
}

fn shared_cells(
  chapter: ChapterFeedback,
  reader: Text,
  mark: Mark?,
  is_to_earlier_draft: Bool,
  is_returning: Bool,
) -> Row {
  Row {
    chapter: "{chapter.number}",
    title: chapter.title,
    reader,
    mark: if mark == :right and chapter.is_too_late {
      "right, but too late"
    } else {
      mark?.name else ""
    },
    draft: if is_to_earlier_draft { "earlier" } else { "" },
    returning: if is_returning { "Returning" } else { "" },
  }
}
