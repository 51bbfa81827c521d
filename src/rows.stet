// The rows that the server saves. A form shows the message that follows each `where`.
import server/private_rows { Private }
import server/store
import ../share/responses { Interest, QuitReason }

pub type Title = Text
  where not it.is_blank() and it.char_count() <= 120, "Enter a title of up to 120 characters."

pub type Note = Text where it.char_count() <= 2_000, "Keep this to 2,000 characters."

// A chapter may have no title.
pub type ChapterTitle = Text where it.char_count() <= 120, "Keep the title to 120 characters."

pub type Prose = Text
  where not it.is_blank() and it.char_count() <= 200_000,
    "Enter the chapter's text, of up to 200,000 characters."

// One round of a book. A chapter's number is its place in `chapter_ids`, counting from 1.
pub data Book {
  author_id: Text,
  title: Title,
  blurb: Note,
  chapter_ids: List<Text> = [],
  is_complete: Bool = false,  // whether its last chapter is the ending
  round: Int = 1,
  series_id: Text? = none,  // It's none until a second round is started.
}

pub fn Book.chapter_number(self, chapter_id: Str) -> Int? {
  claim if result is some(number) {
    1 <= number <= @chapter_ids.size and @chapter_ids[number - 1] == chapter_id
  } else {
    every id in @chapter_ids { id != chapter_id }
  }

  (try @chapter_ids.find_where(id => id == chapter_id)) + 1
}

pub data BookIndexes { author: store.Index<Text>, series: store.Index<Text> }

pub BookIndexes is store.Indexes<Text, Book> {
  fn add_keys(edit self, _id: Text, book: Book) {
    @author.add(book.author_id)
    if book.series_id is some(id) { @series.add(id) }
  }
}

// What the rounds of one book share. It lasts until they've all been deleted, and `last_round` is
// the highest number that any of them has had.
pub data Series { author_id: Text, last_round: Int }

// `written_at` is when its text was last changed.
pub data Chapter { title: ChapterTitle, text: Prose, word_count: Int, written_at: Moment }

// `characters` adds up the length of each book's text, by the book's id.
pub data ChapterIndexes { characters: store.Index<Text> }

pub ChapterIndexes is store.Indexes<(Text, Text), Private<Chapter>> {
  fn add_keys(edit self, key: (Text, Text), stored: Private<Chapter>) {
    @characters.add_amount(key.0, stored.read_for_index(@characters).text.char_count())
  }
}

// She may describe the twist before she has written its chapter.
pub data Twist { chapter_id: Text? = none, summary: Note = "" }

// One reader's place in one book. They have opened chapters 1 to `opened`.
pub data Reading { opened: Size = 0, active_at: Moment }

pub data ReadingIndexes { reader: store.Index<Text> }

pub ReadingIndexes is store.Indexes<(Text, Text), Reading> {
  fn add_keys(edit self, key: (Text, Text), _reading: Reading) { @reader.add(key.1) }
}

// The rounds of one book in which a reader has opened a chapter, in the order that they began them.
// A round stays in it after it's deleted.
pub data Trail { book_ids: List<Text> = [] }

// Whether they began with some other round, and so can't give this one a first impression.
pub fn Trail.is_returning_to(self, book_id: Str) -> Bool {
  @book_ids.first() is some(first) and first != book_id
}

// Whether they've begun another round since this one.
pub fn Trail.has_left(self, book_id: Str) -> Bool {
  @book_ids.find_where(id => id == book_id) is some(index) and index < @book_ids.size - 1
}

pub data Reaction { interest: Interest, guess: Note, comment: Note, at: Moment }

// A reader's word that they're giving up, at the last chapter that they opened. Its `comment` is
// their *parting note*, whose mark is saved apart, in `note_marks`. The author is shown the two
// together as a `feedback.Farewell`.
pub data Quit { reason: QuitReason, comment: Note, at: Moment }

// What the author made of a guess.
pub type Mark = right | wrong
