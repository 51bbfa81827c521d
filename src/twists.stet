// The author's note on a book's twist, which no reader ever sees.
import calls { Edit }
import server/backend { User }
import server/private_rows { Private }
import ./access { Author }
import ./facts
import ./rows { Note, Twist }
import ./state { State }

pub data TwistNote { chapter_id: Text?, summary: Note }

// The number of the chapter that reveals the twist, if she has chosen one and it's still there.
pub fn chapter_number(db: State, author: Author) -> Int? {
  claim if db.books.row(author.book_id) == author.book { result == facts.twist(db, author.book_id) }

  author.book.chapter_number(try author.twist(db).chapter_id)
}

fn current_note(db: State, author: Author) -> TwistNote {
  Twist { chapter_id, summary } = author.twist(db)
  TwistNote {
    chapter_id: if chapter_number(db, author) is not none { chapter_id } else { none },
    summary,
  }
}

export query note(user: User, db: State, book_id: Text) -> TwistNote {
  claim succeeds == facts.is_author(db, book_id, user.id)

  current_note(db, access.author(db, user, book_id))
}

export mutation update(
  user: User,
  edit db: State,
  book_id: Text,
  change: Edit<TwistNote>,
) -> TwistNote {
  claim if succeeds {
    if facts.twist(db, book_id) is some(number) {
      db.books.row(book_id)?.chapter_ids.get(number - 1) == result.chapter_id
    } else {
      result.chapter_id is none
    }
  }

  claim facts.spares_other_rounds(old db, db, book_id)

  author = access.author(db, user, book_id)
  TwistNote { chapter_id, summary } = change.over(current_note(db, author))
  if chapter_id is some(id) and author.book.chapter_number(id) is none {
    fail calls.invalid("That chapter has been deleted.", field: "chapter_id")
  }

  db.twists.put(book_id, Private(book_id, Twist { chapter_id, summary }))
  TwistNote { chapter_id, summary }
}
