// Who is reading a book.
import ../../../src/invitations
import ./book_layout { BookLayout }
import ./invitation_card { InvitationCard }

view Readers(book_id: Text) at "/books/{book_id}/readers" in BookLayout {
  live code = await Server.invitations.current_code(book_id)

  <InvitationCard book_id={book_id} code={@code}/>
}
