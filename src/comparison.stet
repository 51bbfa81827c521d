// One round's results beside an earlier round's.
import calls
import server/backend { User }
import ./access
import ./change { Change }
import ./facts
import ./results { Results }
import ./rounds { Round }
import ./state { State }

// A chapter's number in each round that has it, by which to find its figures in that round's
// results.
pub data ComparedChapter { number: Int?, earlier_number: Int?, change_in_tenths: Int? }

pub data RoundResults { round: Int, results: Results }

// `gained_most` and `lost_most` are numbers in the later round.
pub data Comparison {
  later: RoundResults,
  earlier: RoundResults,
  chapters: List<ComparedChapter>,
  gained_most: Int?,
  lost_most: Int?,
}

// Compares this round with the one whose number is given, or else with the nearest earlier one.
export query with_earlier(user: User, db: State, book_id: Text, round: Int? = none) -> Comparison {
  claim if succeeds { facts.is_author(db, book_id, user.id) }
  claim if succeeds {
    db.books.row(book_id)?.round == result.later.round
      and result.earlier.round < result.later.round
      and (round is none or round == result.earlier.round)
  }

  author = access.author(db, user, book_id)
  chosen = rounds.remaining(db, author)
      .last_where(it => it.number < author.book.round and (round is none or round == it.number))
    else fail calls.not_found(
      "There's no such earlier round to compare with. It may have been deleted."
    )
  (book, earlier_book) = (author.book, access.author(db, user, chosen.book_id).book)
  (later, earlier) = (results.summary(user, db, book_id), results.summary(user, db, chosen.book_id))

  earlier_numbers = book.chapter_ids.map(id => earlier_book.chapter_number(id))
  changes = List.filled_by(earlier_numbers.size, index => {
    was = earlier.chapters[(try earlier_numbers[index]) - 1]
    change.between(was.ratings, later.chapters[index].ratings)
  })

  kept = List.filled_by(changes.size, index => ComparedChapter {
    number: index + 1,
    earlier_number: earlier_numbers[index],
    change_in_tenths: changes[index]?.in_tenths(),
  })

  cut = earlier_book.chapter_ids
    .filter(id => not book.chapter_ids.has(id))
    .map(id => ComparedChapter {
      number: none,
      earlier_number: earlier_book.chapter_number(id),
      change_in_tenths: none,
    })

  Comparison {
    later: RoundResults { round: book.round, results: later },
    earlier: RoundResults { round: earlier_book.round, results: earlier },
    chapters: kept + cut,
    gained_most: change.biggest(changes, :gain),
    lost_most: change.biggest(changes, :loss),
  }
}
