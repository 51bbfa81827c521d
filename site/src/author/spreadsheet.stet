// Every reaction to a book, as a file for a spreadsheet.
import csv
import ../../../src/feedback { ChapterFeedback, Farewell, Response }
import ../../../src/rows { Mark }

pub fn reactions_csv(feedback: [ChapterFeedback]) -> Text {
  var sheet = csv.Writer.for_people(',')
  sheet.write_row([
    "Chapter", "Title", "Reader", "Interest", "Guess", "Mark", "Gave up because", "Note", "Draft",
    "Returning",
  ])
  for ChapterFeedback { number, title, is_too_late, responses, farewells } in feedback {
    // A new field won't compile until it's listed here, so that the file can't miss one unnoticed.
    for Response {
      reader_id: _,
      reader,
      is_returning,
      reaction,
      mark,
      is_to_earlier_draft,
    } in responses {
      sheet.write_row([
        "{number}",
        title,
        reader,
        "{reaction.interest}",
        reaction.guess,
        verdict(mark, is_too_late),
        "",
        reaction.comment,
        draft(is_to_earlier_draft),
        returning(is_returning),
      ])
    }

    for Farewell {
      reader_id: _,
      reader,
      is_returning,
      quit,
      can_be_marked: _,
      is_right,
      is_to_earlier_draft,
    } in farewells {
      sheet.write_row([
        "{number}",
        title,
        reader,
        "",
        "",
        verdict(if is_right { :right } else { none }, is_too_late),
        quit.reason.label,
        quit.comment,
        draft(is_to_earlier_draft),
        returning(is_returning),
      ])
    }
  }

  "\u{feff}{sheet.take_text()}"  // Excel needs this mark to read it as UTF-8.
}

fn verdict(mark: Mark?, is_too_late: Bool) -> Str {
  if mark == :right and is_too_late { "right, but too late" } else { mark?.name else "" }
}

fn draft(is_earlier: Bool) -> Str {
  if is_earlier { "earlier" } else { "" }
}

fn returning(is_returning: Bool) -> Str {
  if is_returning { "Returning" } else { "" }
}
