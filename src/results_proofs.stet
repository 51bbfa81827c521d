// Lemmas that carry tally.stet's claims, which are about journeys, over to the saved rows.
part of results

proof fn returning_are_saved(journeys: [Journey], db: State, book_id: Str) {
  require every it in journeys {
    it.is_returning == facts.is_returning(db, book_id, it.reader_id)
  }

  claim journeys.filter(it => not it.is_returning).map(it => it.reader_id)
    == journeys.map(it => it.reader_id).filter(id => not facts.is_returning(db, book_id, id))

  if journeys.size > 0 {
    returning_are_saved(journeys[..journeys.size - 1], db, book_id)
  }
}

proof fn guesses_are_saved(it: Journey, db: State, book_id: Str, twist: Int, number: Int) {
  require invariants.hold(db) and facts.is_true_journey(it, db, book_id)
  require facts.twist(db, book_id) == twist
  claim tally.has_right_guess_by(it, twist, number)
    == facts.guessed_by(db, book_id, it.reader_id, number)
  claim (1 <= number <= it.answers.size)
    == (facts.reaction(db, book_id, it.reader_id, number) is not none)
}

proof fn ratings_are_saved(journeys: [Journey], number: Int, db: State, book_id: Str) {
  require every it in journeys { facts.is_true_journey(it, db, book_id) }
  claim journeys
      .filter(it => 1 <= number <= it.answers.size)
      .map(it => tally.interest_in(it, number))
    == journeys
      .map(it => it.reader_id)
      .filter(id => facts.reaction(db, book_id, id, number) is not none)
      .map(id => rating(db, book_id, id, number))

  if journeys.size > 0 {
    ratings_are_saved(journeys[..journeys.size - 1], number, db, book_id)
  }
}

proof fn foresight_is_true(journeys: [Journey], twist: Int, number: Int, db: State, book_id: Str) {
  require invariants.hold(db)
    and facts.are_the_fresh_journeys(journeys, db, book_id)
    and facts.twist(db, book_id) == twist
    and 1 <= number < twist
  claim tally.knew_by(journeys, twist, number) == knowing(db, book_id, number)
  claim tally.is_obvious_at(journeys, twist, number) == is_obvious(db, book_id, number)

  prove every it in journeys {
    tally.has_right_guess_by(it, twist, number)
        == facts.guessed_by(db, book_id, it.reader_id, number)
      and (number <= it.answers.size)
        == (facts.reaction(db, book_id, it.reader_id, number) is not none)
  } by {
    guesses_are_saved(it, db, book_id, twist, number)
  }
}

proof fn chapter_result_is_true(
  journeys: [Journey],
  book: Book,
  number: Int,
  title: Str,
  db: State,
  book_id: Str,
) {
  require invariants.hold(db)
    and facts.are_the_fresh_journeys(journeys, db, book_id)
    and number >= 1
  claim is_true_of_chapter(
    chapter_result(journeys, book, facts.twist(db, book_id), number, title),
    db,
    book_id,
  )

  ratings_are_saved(journeys, number, db, book_id)
  if facts.twist(db, book_id) is some(twist) and number < twist {
    foresight_is_true(journeys, twist, number, db, book_id)
  }
}

proof fn twist_result_is_true(journeys: [Journey], twist: Size, db: State, book_id: Str) {
  require invariants.hold(db) and facts.are_the_fresh_journeys(journeys, db, book_id)
  require facts.twist(db, book_id) == twist
  claim is_true_of_twist(twist_result(journeys, twist), db, book_id)

  prove every it in journeys {
    tally.has_right_guess_by(it, twist, twist - 1)
      == facts.guessed_by(db, book_id, it.reader_id, twist - 1)
  } by {
    guesses_are_saved(it, db, book_id, twist, twist - 1)
  }

  prove every number in 1..twist {
    tally.is_obvious_at(journeys, twist, number) == is_obvious(db, book_id, number)
  } by {
    foresight_is_true(journeys, twist, number, db, book_id)
  }
}
