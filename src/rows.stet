// The rows that the server saves. A form shows the message that follows each `where`.
import server/store

pub type Title = Text
  where not it.is_blank() and it.char_count() <= 120, "Enter a title of up to 120 characters."

pub type Note = Text where it.char_count() <= 2_000, "Keep this to 2,000 characters."

pub data Book { author_id: Text, title: Title, blurb: Note }

pub data BookIndexes { author: store.Index<Text> }

pub BookIndexes is store.Indexes<Text, Book> {
  fn add_keys(edit self, _id: Text, book: Book) { @author.add(book.author_id) }
}
