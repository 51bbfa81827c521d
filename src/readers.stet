// A book's readers, as its author sees them.
import calls
import fields
import server/backend { Tx, User }
import ../share/responses { Interest }
import ./access
import ./account
import ./facts
import ./invariants
import ./journey { Journey }
import ./progress { Standing }
import ./state { State }
import ./twists

pub data ListedReader {
  id: Text,
  name: Text,
  is_returning: Bool,
  standing: Standing,
  opened: Int,
  ratings: List<Interest>,
  foresaw_after: Int?,
  is_surprised: Bool,
  has_unmarked_guess: Bool,  // one that could count as foreseeing the twist
  active_at: Moment,
  is_removed: Bool,
}

pub ListedReader is fields.Fields

export query list(user: User, db: State, book_id: Text) -> List<ListedReader> {
  claim succeeds == facts.is_author(db, book_id, user.id)
  claim if succeeds { result.map(it => it.id) == facts.readers(db, book_id) }
  claim if succeeds and invariants.hold(db) {
    every listed in result {
      shows_place(listed, db, book_id)
        and shows_ratings(listed, db, book_id)
        and shows_foresight(listed, db, book_id)
    }
  }

  // Nobody is credited for what they wrote once they could read the twist. So one who has opened
  // its chapter needs a guess that they had to seal in order to get there.
  claim if succeeds and invariants.hold(db) and facts.twist(db, book_id) is some(revealed) {
    every listed in result {
      if listed.foresaw_after is some(number) and facts.opened(db, book_id, listed.id) >= revealed {
        number < revealed and facts.mark(db, book_id, listed.id, number) == :right
      }
    }
  }

  author = access.author(db, user, book_id)
  twist = twists.chapter_number(db, author)
  author.journeys(db).map(reader => {
    Foresight { foresaw_after, is_surprised, has_unmarked_guess } = foresight_of(reader, twist)
    ListedReader {
      id: reader.reader_id,
      name: account.name_of(db, reader.reader_id),
      is_returning: reader.is_returning,
      standing: reader.progress.standing(author.book),
      opened: reader.progress.opened,
      ratings: reader.answers.map(answer => answer.reaction.interest),
      foresaw_after,
      is_surprised,
      has_unmarked_guess,
      active_at: reader.active_at,
      is_removed: reader.progress.is_removed,
    }
  })
}

// What the table says about a reader and the twist. By default, that's nothing.
data Foresight {
  foresaw_after: Int? = none,
  is_surprised: Bool = false,
  has_unmarked_guess: Bool = false,
}

fn foresight_of(reader: Journey, twist: Int?) -> Foresight {
  // They may have read the twist in another round.
  if reader.is_returning { return Foresight {} }

  has_unmarked_guess = reader.unmarked(twist) > 0
  number = twist else return Foresight { has_unmarked_guess }
  Foresight {
    foresaw_after: reader.foresaw_after(number),
    is_surprised: reader.is_surprised(number),
    has_unmarked_guess,
  }
}

spec fn shows_place(listed: ListedReader, db: State, book_id: Str) -> Bool {
  saved = facts.progress_of(db, book_id, listed.id)
  listed.opened == saved.opened
    and (listed.standing is :gave_up) == saved.has_given_up
    and listed.is_returning == facts.is_returning(db, book_id, listed.id)
    and (if listed.standing is :moved_on { saved.has_moved_on })
    and (if saved.has_moved_on {
      listed.standing is :moved_on | :finished | :gave_up | :removed
    })
    and listed.is_removed == saved.is_removed
}

spec fn shows_ratings(listed: ListedReader, db: State, book_id: Str) -> Bool {
  (every index, rating in listed.ratings {
    facts.reaction(db, book_id, listed.id, index + 1)?.interest == rating
  }) and facts.reaction(db, book_id, listed.id, listed.ratings.size + 1) is none
}

spec fn shows_foresight(listed: ListedReader, db: State, book_id: Str) -> Bool {
  has_no_verdict = listed.foresaw_after is none and not listed.is_surprised
  if facts.is_returning(db, book_id, listed.id) { return has_no_verdict }
  twist = facts.twist(db, book_id) else return has_no_verdict
  if listed.foresaw_after is some(first) {
    first < twist
      and facts.guessed_after(db, book_id, listed.id, first)
      and not facts.guessed_by(db, book_id, listed.id, first - 1)
      and not listed.is_surprised
  } else {
    not facts.guessed_by(db, book_id, listed.id, twist - 1)
      and listed.is_surprised == (listed.opened >= twist)
  }
}

// Shuts a reader out, or lets them back in at the place that they had reached.
export mutation set_removed(
  user: User,
  edit db: State,
  edit tx: Tx,
  book_id: Text,
  reader_id: Text,
  is_removed: Bool,
) {
  claim succeeds
    == old (facts.is_author(db, book_id, user.id)
      and db.readings.row((book_id, reader_id)) is not none)
  claim if succeeds {
    facts.progress_of(db, book_id, reader_id).is_removed == is_removed
  }

  claim db.removals.differs_only_at(old db.removals, (book_id, reader_id))
  claim facts.spares_other_rounds(old db, db, book_id)

  key = (access.author(db, user, book_id).book_id, reader_id)
  if not db.readings.has(key) { fail calls.not_found("That person hasn't joined this book.") }
  if is_removed { db.removals.put(key, tx.now) } else { db.removals.remove(key) }
}
