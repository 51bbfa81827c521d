// What the author learns from her readers, added up.
import server/backend { User }
import ../share/responses { QuitReason }
import ./access
import ./chapters
import ./journey { Journey }
import ./progress { Standing }
import ./rows { Book }
import ./state { State }
import ./tally
import ./twists

pub data ChapterResult {
  key number: Int,
  title: Text,
  ratings: List<Int>,
  points_lost: Int,
  read_past: Int,
  resting: Int,
  quit: Int,
  knew_twist: Int?,  // It's none from the twist's chapter on.
  is_obvious: Bool,
}

pub data TwistResult { number: Int, foresaw: Int, surprised: Int, obvious_by: Int? }

pub data Results {
  standings: List<Standing>,  // one for each reader
  chapters: List<ChapterResult>,
  is_complete: Bool,
  biggest_drop: Int?,
  quit_reasons: List<QuitReason>,  // one for each reader who gave up
  twist: TwistResult?,
  unmarked: Int,
}

export query summary(user: User, db: State, book_id: Text) -> Results {
  author = access.author(db, user, book_id)
  (book, journeys, twist) = (author.book, author.journeys(db), twists.chapter_number(db, author))
  Results {
    standings: journeys.map(it => it.progress.standing(book)),
    chapters: List.filled_by(book.chapter_ids.size, index => {
      title = chapters.heading(db, author, book.chapter_ids[index]).title
      chapter_result(journeys, book, twist, index + 1, title)
    }),
    is_complete: book.is_complete,
    biggest_drop: tally.biggest_drop(journeys, book.chapter_ids.size),
    quit_reasons: journeys.filter_map(it => it.quit?.reason),
    twist: twist.map(number => twist_result(journeys, number)),
    unmarked: tally.unmarked(journeys, twist),
  }
}

fn chapter_result(
  journeys: [Journey],
  book: Book,
  twist: Int?,
  number: Int,
  title: Str,
) -> ChapterResult {
  twist_ahead = if twist is some(it) and journey.is_before_twist(number, it) { twist } else { none }
  ChapterResult {
    number,
    title,
    ratings: tally.ratings(journeys, number),
    points_lost: tally.points_lost(journeys, number),
    read_past: tally.read_past(journeys, book, number),
    resting: tally.resting_at(journeys, book, number),
    quit: tally.quit_at(journeys, book, number),
    knew_twist: twist_ahead.map(it => tally.knew_by(journeys, it, number)),
    is_obvious: twist_ahead is some(it) and tally.is_obvious_at(journeys, it, number),
  }
}

fn twist_result(journeys: [Journey], number: Int) -> TwistResult {
  TwistResult {
    number,
    foresaw: tally.foresaw(journeys, number),
    surprised: tally.surprised(journeys, number),
    obvious_by: tally.obvious_by(journeys, number),
  }
}
