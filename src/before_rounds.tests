// Opens data that was saved before there were rounds.
import server/members
import server/private_rows { Private }
import server/saved_state
import server/scenarios { kill, run_command, start }
import server/store
import ./account { UserName, signed_in }
import ./helpers { delete_round, join_round, start_round }
import ./main
import ./rounds
import ./rows { Chapter, Note, Reaction, Reading, Title }
import ./readers
import ./results
import ./state

with scenarios

data EarlierBook {
  author_id: Text,
  title: Title,
  blurb: Note,
  chapter_ids: List<Text>,
  is_complete: Bool,
}

type EarlierState {
  names: store.Table<Text, UserName> = store.Table(),
  books: store.Table<Text, EarlierBook> = store.Table(),
  chapters: store.Table<(Text, Text), Private<Chapter>> = store.Table(),
  readings: store.Table<(Text, Text), Reading> = store.Table(),
  reactions: store.Table<(Text, Text, Int), Private<Reaction>> = store.Table(),
}

EarlierState is store.Tables

EarlierState is saved_state.Stored {
  keeps_members = true
  keeps_jobs = true

  fn rules(_before: EarlierState, _after: EarlierState, edit _tx: saved_state.Tx) {}
}

fn earlier_release(_name: Str) -> u8 {
  save_book() catch e { panic("the earlier release failed: {e}") }
  0
}

// Saves Ann's book of 40 chapters. Bo has rated the first and opened the second, and Cy has only
// joined.
fn save_book() {
  (database, at) = (saved_state.Database<EarlierState>.new(), Moment.epoch())
  with saved_state.Store = database.open(state.store_options) {
    password = members.hash_password("a-password", database)
    members.add_admin_from_env_with("EMAIL", "PASSWORD", database, (draft, ann) => {
      chapter_ids = List.filled_by(40, index => "{index}")
      book = EarlierBook {
        author_id: ann.id,
        title: "Long",
        blurb: "",
        chapter_ids,
        is_complete: true,
      }

      draft.state.books.put("long", book)
      chapter = Chapter { title: "", text: "Rain.", word_count: 1, written_at: at }
      for id in chapter_ids {
        draft.state.chapters.put(("long", id), Private("long", chapter))
      }

      for (name, opened) in [("bo", Size(2)), ("cy", Size(0))] {
        address = "{name}@example.com"
        id = copy members.add_account(edit draft.tx, address, password, database).id
        members.confirm_address(edit draft.tx, id, address, members.allowed_by_app(), database)
        draft.state.readings.put(("long", id), Reading { opened, active_at: at })
        reaction = Reaction { interest: 4, guess: "Twins", comment: "", at }
        if opened > 0 {
          draft.state.reactions.put(("long", id, 1), Private("long", reaction))
        }
      }
    })
  }
}

test "an older book is round 1, and those who had opened a chapter are returning in round 2" {
  scenarios.run(main.main, autostart: false, other_programs: earlier_release, () => {
    expect run_command("EMAIL=ann@example.com PASSWORD=a-password", program: "earlier").exit_code
      == 0
    start([])

    ann = signed_in("ann")
    expect ann.send(Server.rounds.list("long")).remaining.map(it => it.number) == [1]
    before = ann.send(Server.results.summary("long"))
    expect before.standings.sorted_by(it => Int(it)) == [:not_started, :reading]
    expect (before.chapters.size, before.chapters[0].ratings, before.returning) == (40, [4], 0)

    second = start_round(ann, "long")
    expect ann.send(Server.results.summary("long")) == before
    if each(false, true) { delete_round(ann, "long") }
    join_round(signed_in("bo"), ann, second)
    expect ann.send(Server.readers.list(second)).map(it => it.is_returning) == [true]
    join_round(signed_in("cy"), ann, second)
    results = ann.send(Server.results.summary(second))
    expect results.standings == [:not_started] and results.returning == 1
  })
}
