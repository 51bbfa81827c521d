// A stand-in for a release from before rounds and the allowance, to save data for this one to open.
import server/members
import server/private_rows { Private }
import server/saved_state
import server/scenarios { run_command, start }
import server/store
import ./account { UserName }
import ./main
import ./rows { Chapter, Note, Prose, Reaction, Reading, Title }
import ./state

data EarlierBook {
  author_id: Text,
  title: Title,
  blurb: Note,
  chapter_ids: List<Text>,
  is_complete: Bool,
}

// Its tables have no indexes, and it has no rules.
type EarlierState {
  names: store.Table<Text, UserName> = store.Table(),
  books: store.Table<Text, EarlierBook> = store.Table(),
  chapters: store.Table<(Text, Text), Private<Chapter>> = store.Table(),
  readings: store.Table<(Text, Text), Reading> = store.Table(),
  reactions: store.Table<(Text, Text, Int), Private<Reaction>> = store.Table(),
}

EarlierState is store.Tables

EarlierState is saved_state.Stored {
  keeps_members = true
  keeps_jobs = true

  fn rules(_before: EarlierState, _after: EarlierState, edit _tx: saved_state.Tx) {}
}

// Ann's book, whose id is "long" and whose chapters all have the same text. Each reader has a name
// and a number of chapters opened, and any who has begun has rated the first as 4.
pub data OldBook {
  chapter_count: Size,
  text: Prose,
  is_complete: Bool = false,
  readers: List<(Text, Size)> = [],
}

// Has the earlier release save the book, starts this one on its data, and plays the scene.
pub fn play_after_upgrade(book: OldBook, scene: fn()) {
  scenarios.run(main.main, autostart: false, other_programs: _ => run_earlier(book), () => {
    earlier = run_command("EMAIL=ann@example.com PASSWORD=a-password", program: "earlier")
    expect earlier.exit_code == 0
    start([])
    scene()
  })
}

fn run_earlier(book: OldBook) -> u8 {
  save(book) catch e { panic("the earlier release failed: {e}") }
  0
}

// Ann is staff, since adding any other first account takes a server.
fn save(book: OldBook) {
  (database, at) = (saved_state.Database<EarlierState>.new(), Moment.epoch())
  with saved_state.Store = database.open(state.store_options) {
    password = members.hash_password("a-password", database)
    members.add_admin_from_env_with("EMAIL", "PASSWORD", database, (draft, ann) => {
      chapter_ids = List.filled_by(book.chapter_count, index => "{index}")
      draft.state.books.put("long", EarlierBook {
        author_id: ann.id,
        title: "Long",
        blurb: "",
        chapter_ids,
        is_complete: book.is_complete,
      })

      chapter = Chapter { title: "", text: book.text, word_count: 1, written_at: at }
      for id in chapter_ids {
        draft.state.chapters.put(("long", id), Private("long", chapter))
      }

      for (name, opened) in book.readers {
        address = "{name}@example.com"
        id = copy members.add_account(edit draft.tx, address, password, database).id
        members.confirm_address(edit draft.tx, id, address, members.allowed_by_app(), database)
        draft.state.readings.put(("long", id), Reading { opened, active_at: at })
        reaction = Reaction { interest: 4, guess: "Twins", comment: "", at }
        if opened > 0 {
          draft.state.reactions.put(("long", id, 1), Private("long", reaction))
        }
      }
    })
  }
}
