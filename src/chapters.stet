// An author's chapters. Readers get theirs from reading.stet.
import calls { Edit, Seen }
import unicode
import server/backend { Tx, User }
import server/private_rows { Private }
import ./access { Author }
import ./allowance
import ./facts
import ./invariants
import ./rows { Book, Chapter, ChapterTitle, Prose }
import ./state { State }

const max_chapters = 200

// What the author types.
pub data Writing { title: ChapterTitle, text: Prose }

// A chapter as she saw it when she chose to delete it.
pub data Heading { id: Text, title: Text, word_count: Int, written_at: Moment }

pub data ListedChapter { number: Int, heading: Heading, has_twist: Bool, is_opened: Bool }
pub data WholeChapter { number: Int, writing: Writing, is_opened: Bool }

fn Writing.new(chapter: Chapter) -> Writing { Writing { title: chapter.title, text: chapter.text } }

fn Writing.as_chapter(self, written_at: Moment) -> Chapter {
  Chapter { title: @title, text: @text, word_count: count_words(@text), written_at }
}

// A dash or a scene break isn't a word.
fn count_words(text: Str) -> Int {
  unicode.words(text).count(word => word.chars.any(unicode.is_word_char))
}

pub fn heading(db: State, author: Author, id: Str) -> Heading {
  author.chapter(db, id, chapter => Heading {
    id,
    title: chapter.title,
    word_count: chapter.word_count,
    written_at: chapter.written_at,
  })
}

fn number_of(book: Book, chapter_id: Str) -> Int {
  book.chapter_number(chapter_id) else fail calls.not_found("That chapter has been deleted.")
}

// Returns a chapter's index, unless anyone has opened it.
fn unopened_index(book: Book, chapter_id: Str, furthest_opened: Int) -> Int {
  number = number_of(book, chapter_id)
  if number <= furthest_opened {
    fail calls.forbidden("A reader has opened chapter {number}, so it has to stay where it is.")
  }

  number - 1
}

export query list(user: User, db: State, book_id: Text) -> List<ListedChapter> {
  claim if succeeds { facts.is_author(db, book_id, user.id) }
  claim if invariants.hold(db) and facts.is_author(db, book_id, user.id) { succeeds }

  author = access.author(db, user, book_id)
  (twist_id, furthest_opened) = (author.twist(db).chapter_id, db.furthest_opened(book_id))
  var listed = List<ListedChapter>()
  for index, id in author.book.chapter_ids {
    listed.push(ListedChapter {
      number: index + 1,
      heading: heading(db, author, id),
      has_twist: twist_id == id,
      is_opened: index < furthest_opened,
    })
  }

  listed
}

export query one(user: User, db: State, book_id: Text, chapter_id: Text) -> WholeChapter {
  claim if succeeds { facts.is_author(db, book_id, user.id) }

  author = access.author(db, user, book_id)
  number = number_of(author.book, chapter_id)
  WholeChapter {
    number,
    is_opened: number <= db.furthest_opened(book_id),
    writing: author.chapter(db, chapter_id, chapter => Writing(chapter)),
  }
}

// Adds chapters at the end of the book.
export mutation add(
  user: User,
  edit db: State,
  edit tx: Tx,
  book_id: Text,
  writings: List<Writing>,
) {
  claim facts.spares_other_rounds(old db, db, book_id)

  var book = copy access.author(db, user, book_id).book
  if book.chapter_ids.size + writings.size > max_chapters {
    fail calls.invalid("A book can have at most {max_chapters} chapters.")
  }

  used_before = allowance.characters_used(db, user.id)
  for writing in writings {
    invariant if invariants.hold(old db) {
      book.chapter_ids.all_distinct(id => id)
        and every id in book.chapter_ids { db.chapters.row((book_id, id)) is not none }
    }

    id = tx.new_id()
    db.chapters.insert((book_id, id), Private(book_id, writing.as_chapter(tx.now)))
    book.chapter_ids.push(id)
  }

  db.books.put(book_id, book)
  allowance.check_characters(db, user.id, used_before)
}

export mutation update(
  user: User,
  edit db: State,
  edit tx: Tx,
  book_id: Text,
  chapter_id: Text,
  change: Edit<Writing>,
) -> Writing {
  // The time is what tells an earlier draft's reactions from this one's.
  claim if succeeds {
    (old facts.chapter_by_id(db, book_id, chapter_id)) is some(was)
      and facts.chapter_by_id(db, book_id, chapter_id) is some(now)
      and now.title == result.title
      and now.text == result.text
      and now.written_at == if now.text == was.text { was.written_at } else { tx.now }
  }

  claim db.chapters.differs_only_at(old db.chapters, (book_id, chapter_id))
  claim facts.spares_other_rounds(old db, db, book_id)

  saved = access.author(db, user, book_id).chapter(db, chapter_id, chapter => copy chapter)
  writing = change.over(Writing(saved))
  written_at = if writing.text == saved.text { saved.written_at } else { tx.now }
  used_before = allowance.characters_used(db, user.id)
  db.chapters.put((book_id, chapter_id), Private(book_id, writing.as_chapter(written_at)))
  allowance.check_characters(db, user.id, used_before)
  writing
}

// Puts a chapter just ahead of the one that `before` names, or else at the end.
export mutation move(user: User, edit db: State, book_id: Text, chapter_id: Text, before: Text?) {
  claim facts.spares_other_rounds(old db, db, book_id)

  var book = copy access.author(db, user, book_id).book
  if before == chapter_id { return }
  furthest_opened = db.furthest_opened(book_id)
  _ = book.chapter_ids.remove(unopened_index(book, chapter_id, furthest_opened))
  place = match before {
    some(id) => unopened_index(book, id, furthest_opened)
    none => book.chapter_ids.size
  }

  book.chapter_ids.insert(place, chapter_id)
  db.books.put(book_id, book)
}

export mutation delete(user: User, edit db: State, book_id: Text, seen: Seen<Heading>) {
  claim facts.spares_other_rounds(old db, db, book_id)

  (author, chapter_id) = (access.author(db, user, book_id), seen.value.id)
  seen.check_unchanged(heading(db, author, chapter_id))
  var book = copy author.book
  _ = book.chapter_ids.remove(unopened_index(book, chapter_id, db.furthest_opened(book_id)))
  db.chapters.remove((book_id, chapter_id))
  db.books.put(book_id, book)
}
