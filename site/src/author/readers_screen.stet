// Who is reading a book, and how far each has got.
import extra/data_table
import widgets/dialog
import widgets/relative_time { RelativeTime }
import ../../../src/books
import ../../../src/invitations
import ../../../src/readers { ListedReader }
import ../standing_badge { ReturningBadge, StandingBadge }
import ./book_layout { BookLayout }
import ./invitation_card { InvitationCard }

const columns = [
  data_table.column("name", "Reader"),
  data_table.column("standing", "Status", width: 115, cell_class: "standing"),
  data_table.column("opened", "Chapter", width: 110),
  data_table.column("ratings", "Interest", sortable: false, width: 300),
  data_table.column("foresaw_after", "Guessed twist", width: 160),
  data_table.column("active_at", "Last active", width: 150),
  data_table.actions_column("Access", width: 110),
]

view Readers(book_id: Text) at "/books/{book_id}/readers" in BookLayout {
  live book = await Server.books.one(book_id)
  live code = await Server.invitations.current_code(book_id)
  live listed = await Server.readers.list(book_id)
  live table =
    data_table.table(@listed, it => it.id, columns, default_sort: "name", is_paged: false)

  <InvitationCard book_id={book_id} code={@code}/>
  if @listed.is_empty() {
    <p class="empty">"Nobody has joined yet. Readers are listed here as they do."</p>
    return
  }

  <div class="card">
    <data_table.Table table={@table} label="Readers">
      view cell(reader, field) {
        match field {
          "name" => <span class="name">
            <a href="/books/{book_id}/reactions?reader={reader.id}">{reader.name}</a>
            if reader.is_returning { <ReturningBadge/> }
          </span>
          "standing" => <StandingBadge standing={reader.standing}/>
          "opened" => <span class="place">"{reader.opened} of {@book.chapter_count}"</span>
          "ratings" => <RatingStrip reader={reader}/>
          "foresaw_after" => <Foresight reader={reader}/>
          "active_at" => <RelativeTime at={reader.active_at} is_past={true}/>
          else => <RemoveButton book_id={book_id} reader={reader}/>
        }
      }
    </data_table.Table>
  </div>
}

view RatingStrip(reader: ListedReader) {
  <span class="strip">
    for index, interest in reader.ratings key index {
      <span class="score heat-{interest}" title="Chapter {index + 1}">"{interest}"</span>
    }
  </span>
}

view Foresight(reader: ListedReader) {
  if reader.foresaw_after is some(number) {
    <span class="foresight badge twist">"After chapter {number}"</span>
  } else {
    <span class="foresight muted">
      if not reader.is_surprised {
        "–"
      } else if reader.has_unmarked_guess {
        "Not marked yet"
      } else {
        "No right guess"
      }
    </span>
  }
}

view RemoveButton(book_id: Text, reader: ListedReader) {
  fn remove() {
    detail =
      "They won't be able to see the book. Their reactions stay, and it doesn't count as quitting."
    if await dialog.confirm(
      "Remove {reader.name}?",
      detail: detail,
      accept: "Remove",
      is_destructive: true,
    ) {
      await Server.readers.set_removed(book_id, reader.id, true)
    }
  }

  if reader.is_removed {
    <button
      class="small"
      aria-label="Let {reader.name} back in"
      on.click={await Server.readers.set_removed(book_id, reader.id, false)}
    >
      "Let back in"
    </button>
  } else {
    <button class="ghost small" aria-label="Remove {reader.name}" on.click={await remove()}>
      "Remove"
    </button>
  }
}
