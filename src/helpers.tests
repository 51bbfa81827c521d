// The steps that scenes share. Those for accounts are in account.tests and people.tests, and
// samples.tests has books that are ready to use.
import calls { Edit, ExportCall, Seen }
import server/scenarios { TestClient }
import ../share/responses { Interest }
import ./account { joined }
import ./books { Details }
import ./chapters { Heading, Writing }
import ./feedback { GuessId, NoteId }
import ./invitations
import ./readers
import ./reading { Journal }
import ./rounds
import ./rows { Note, Title }
import ./twists { TwistNote }

// ## Writing

pub fn add_book(author: TestClient, title: Title = "Tides") -> Text {
  author.send(Server.books.add(Details { title, blurb: "" }))
}

// Adds a book whose chapters are called "Part 1" and so on, and returns its id.
pub fn book_with_chapters(author: TestClient, count: Int) -> Text {
  book = add_book(author)
  writings = List.filled_by(count, i => Writing { title: "Part {i + 1}", text: "Text of {i + 1}." })
  author.send(Server.chapters.add(book, writings))
  book
}

pub fn heading_of(author: TestClient, book: Str, number: Int) -> Heading {
  copy author.send(Server.chapters.list(book))[number - 1].heading
}

pub fn titles(author: TestClient, book: Str) -> List<Text> {
  author.send(Server.chapters.list(book)).map(chapter => copy chapter.heading.title)
}

// The call that would replace a chapter, as it stands now, with this.
pub fn revision(author: TestClient, book: Str, number: Int, now: Writing) -> ExportCall<Writing> {
  id = heading_of(author, book, number).id
  was = author.send(Server.chapters.one(book, id)).writing
  Server.chapters.update(book, id, Edit.of(was, now))
}

pub fn revise(author: TestClient, book: Str, number: Int, now: Writing) {
  _ = author.send(revision(author, book, number, now))
}

pub fn set_twist(author: TestClient, book: Str, number: Int, summary: Note = "He's the landlord.") {
  chosen = TwistNote { chapter_id: heading_of(author, book, number).id, summary }
  _ = author.send(
    Server.twists.update(book, Edit.of(author.send(Server.twists.note(book)), chosen))
  )
}

// ## Reading

// Returns the book's code, and first makes a link if there's none.
pub fn code_of(author: TestClient, book: Str) -> Text {
  if author.send(Server.invitations.current_code(book)) is some(code) { return code }
  author.send(Server.invitations.renew(book))
  code_of(author, book)
}

// Has someone make an account, and join the book by its link.
pub fn new_reader(author: TestClient, book: Str, name: Str) -> TestClient {
  reader = joined(name)
  reader.send(Server.invitations.join(book, code_of(author, book)))
  reader
}

pub fn reader_id(author: TestClient, book: Str, name: Str) -> Text {
  listed = author.send(Server.readers.list(book)).first_where(it => it.name == name)
  listed?.id else panic("they haven't joined")
}

pub fn set_removed(author: TestClient, book: Str, name: Str, is_removed: Bool) {
  author.send(Server.readers.set_removed(book, reader_id(author, book, name), is_removed))
}

// Opens each next chapter and gives it the next of these ratings.
pub fn read_on(reader: TestClient, book: Str, ratings: [Interest]) {
  for interest in ratings {
    number = journal_of(reader, book).chapters.count(it => it.reaction is not none) + 1
    reader.send(Server.reading.open(book, number))
    reader.send(Server.reading.react(book, number, interest, "Guess {number}"))
  }
}

pub fn journal_of(reader: TestClient, book: Str) -> Journal {
  reader.send(Server.reading.journal(book))
}

// ## Marking

pub fn guess_of(author: TestClient, book: Str, reader: Str, number: Int) -> GuessId {
  GuessId { reader_id: reader_id(author, book, reader), number }
}

pub fn mark_right(author: TestClient, book: Str, reader: Str, number: Int) {
  author.send(Server.feedback.set_mark(guess_of(author, book, reader, number), book, :right))
}

pub fn note_of(author: TestClient, book: Str, reader: Str) -> NoteId {
  NoteId { book_id: book, reader_id: reader_id(author, book, reader) }
}

pub fn mark_note_right(author: TestClient, book: Str, reader: Str) {
  author.send(Server.feedback.mark_note(note_of(author, book, reader), true))
}

// ## Rounds

pub fn start_round(author: TestClient, book: Str) -> Text { author.send(Server.rounds.start(book)) }

pub fn delete_round(author: TestClient, book: Str) {
  author.send(Server.books.delete(Seen.of(author.send(Server.books.one(book)))))
}

pub fn join_round(reader: TestClient, author: TestClient, book: Str) {
  reader.send(Server.invitations.join(book, code_of(author, book)))
}

// Has someone who has read another round join this one, and confirm that they're opening it.
pub fn move_on(reader: TestClient, author: TestClient, book: Str) {
  join_round(reader, author, book)
  reader.send(Server.reading.open(book, 1, true))
}
