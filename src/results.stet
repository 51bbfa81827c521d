// What the author learns from her readers, added up.
part results_proofs

import server/backend { User }
import ../share/responses { QuitReason }
import ./access
import ./chapters
import ./facts
import ./invariants
import ./journey { Journey }
import ./progress { Standing }
import ./rows { Book }
import ./state { State }
import ./tally
import ./twists

pub data ChapterResult {
  key number: Int,
  title: Text,
  ratings: List<Int>,
  points_lost: Int,
  read_past: Int,
  resting: Int,
  quit: Int,
  knew_twist: Int?,  // It's none from the twist's chapter on.
  is_obvious: Bool,
}

pub data TwistResult { number: Int, foresaw: Int, surprised: Int, obvious_by: Int? }

// Every figure but `returning` is about the fresh readers alone.
pub data Results {
  standings: List<Standing>,  // one for each fresh reader
  returning: Int,             // how many readers are left out
  chapters: List<ChapterResult>,
  is_complete: Bool,
  biggest_drop: Int?,
  quit_reasons: List<QuitReason>,  // one for each reader who gave up
  twist: TwistResult?,
  unmarked: Int,
}

export query summary(user: User, db: State, book_id: Text) -> Results {
  claim if succeeds { facts.is_author(db, book_id, user.id) }
  claim if invariants.hold(db) and facts.is_author(db, book_id, user.id) { succeeds }
  claim if succeeds { result.chapters.size == facts.chapter_count(db, book_id) }
  claim if succeeds { result.twist?.number == facts.twist(db, book_id) }
  claim if succeeds and invariants.hold(db) {
    every index, chapter in result.chapters {
      chapter.number == index + 1 and is_true_of_chapter(chapter, db, book_id)
    }
  }

  claim if succeeds and invariants.hold(db) and result.twist is some(twist) {
    is_true_of_twist(twist, db, book_id)
  }

  claim if succeeds and invariants.hold(db) {
    result.standings.map(it => it is :gave_up)
      == facts.fresh_readers(db, book_id).map(id => db.quits.row((book_id, id)) is not none)
  }

  claim if succeeds and invariants.hold(db) {
    result.returning == facts.readers(db, book_id).count(id => facts.is_returning(db, book_id, id))
  }

  author = access.author(db, user, book_id)
  (book, twist) = (author.book, twists.chapter_number(db, author))
  (journeys, returning) = fresh_journeys(db, author)
  prove if invariants.hold(db) and twist is some(number) {
    is_true_of_twist(twist_result(journeys, number), db, book_id)
  } by {
    twist_result_is_true(journeys, twist else 0, db, book_id)
  }

  Results {
    standings: journeys.map(it => it.progress.standing(book)),
    returning,
    chapters: List.filled_by(book.chapter_ids.size, index => {
      title = chapters.heading(db, author, book.chapter_ids[index]).title
      figures = chapter_result(journeys, book, twist, index + 1, title)
      prove if invariants.hold(db) { is_true_of_chapter(figures, db, book_id) } by {
        chapter_result_is_true(journeys, book, index + 1, title, db, book_id)
      }

      figures
    }),
    is_complete: book.is_complete,
    biggest_drop: tally.biggest_drop(journeys, book.chapter_ids.size),
    quit_reasons: journeys.filter_map(it => it.quit?.reason),
    twist: twist.map(number => twist_result(journeys, number)),
    unmarked: tally.unmarked(journeys, twist),
  }
}

// Returns the fresh readers' journeys, and how many others there were.
fn fresh_journeys(db: State, author: access.Author) -> (List<Journey>, Int) {
  spec id = author.book_id
  claim if invariants.hold(db) and db.books.row(id) == author.book {
    facts.are_the_fresh_journeys(result.0, db, id)
      and result.1 == facts.readers(db, id).count(it => facts.is_returning(db, id, it))
  }

  var all = author.journeys(db)
  prove if invariants.hold(db) and db.books.row(id) == author.book {
    all.filter(it => not it.is_returning).map(it => it.reader_id) == facts.fresh_readers(db, id)
  } by {
    returning_are_saved(all, db, id)
  }

  returning = all.count(it => it.is_returning)
  all.retain(it => not it.is_returning)
  (all, returning)
}

fn chapter_result(
  journeys: [Journey],
  book: Book,
  twist: Int?,
  number: Int,
  title: Str,
) -> ChapterResult {
  twist_ahead = if twist is some(it) and journey.is_before_twist(number, it) { twist } else { none }
  ChapterResult {
    number,
    title,
    ratings: tally.ratings(journeys, number),
    points_lost: tally.points_lost(journeys, number),
    read_past: tally.read_past(journeys, book, number),
    resting: tally.resting_at(journeys, book, number),
    quit: tally.quit_at(journeys, book, number),
    knew_twist: twist_ahead.map(it => tally.knew_by(journeys, it, number)),
    is_obvious: twist_ahead is some(it) and tally.is_obvious_at(journeys, it, number),
  }
}

fn twist_result(journeys: [Journey], number: Int) -> TwistResult {
  TwistResult {
    number,
    foresaw: tally.foresaw(journeys, number),
    surprised: tally.surprised(journeys, number),
    obvious_by: tally.obvious_by(journeys, number),
  }
}

// ## What the figures mean, in terms of the saved rows

spec fn is_true_of_chapter(chapter: ChapterResult, db: State, book_id: Str) -> Bool {
  (readers, number) = (facts.fresh_readers(db, book_id), chapter.number)
  is_before_twist = facts.twist(db, book_id) is some(twist) and number < twist
  chapter.ratings == readers
      .filter(id => facts.reaction(db, book_id, id, number) is not none)
      .map(id => rating(db, book_id, id, number))
    and chapter.quit == readers.count(id => facts.quit_at(db, book_id, id, number))
    and (if chapter.knew_twist is some(knew) {
      is_before_twist and knew == knowing(db, book_id, number)
    } else {
      not is_before_twist
    })
    and chapter.is_obvious == (is_before_twist and is_obvious(db, book_id, number))
}

spec fn is_true_of_twist(twist: TwistResult, db: State, book_id: Str) -> Bool {
  (readers, last_chance) = (facts.fresh_readers(db, book_id), twist.number - 1)
  twist.foresaw == readers.count(id => facts.guessed_by(db, book_id, id, last_chance))
    and twist.surprised == readers.count(
      id => facts.opened(db, book_id, id) >= twist.number
        and not facts.guessed_by(db, book_id, id, last_chance)
    )
    and (if twist.obvious_by is some(first) {
      1 <= first < twist.number and is_obvious(db, book_id, first)
    })
    and every number in 1..(twist.obvious_by else twist.number) {
      not is_obvious(db, book_id, number)
    }
}

spec fn rating(db: State, book_id: Str, reader_id: Str, number: Int) -> Int {
  facts.reaction(db, book_id, reader_id, number)?.interest else 0
}

spec fn knowing(db: State, book_id: Str, number: Int) -> Int {
  facts.fresh_readers(db, book_id).count(
    id => facts.reaction(db, book_id, id, number) is not none
      and facts.guessed_by(db, book_id, id, number)
  )
}

spec fn is_obvious(db: State, book_id: Str, number: Int) -> Bool {
  reacted = facts.fresh_readers(db, book_id)
    .count(id => facts.reaction(db, book_id, id, number) is not none)
  knowing(db, book_id, number) >= 2 and 2 * knowing(db, book_id, number) > reacted
}
