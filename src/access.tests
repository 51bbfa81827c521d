import server/access_test { Customer }
import server/scenarios { TestClient, anonymous }
import server/two_worlds
import ./account { joined, signed_in }
import ./chapters { Writing }
import ./comparison
import ./feedback
import ./helpers { add_book, code_of, mark_right, note_of, start_round }
import ./invitations
import ./main { play }
import ./people { invited }
import ./reading
import ./quitting

// This fails if a user can see or change what's another's, or use what's only for staff. It finds
// each export by itself. If the app is meant to share something, list that here.
test "each route keeps users apart" with scenarios {
  set_time_limit(5m)
  access_test.run(play, set_up_users, [
    :shared("/_calls/account/join"),
    :shared("/_calls/reset/*"),

    // A link works for whoever has it. invitations.tests tries the codes that shouldn't.
    :shared_input("/_calls/invitations/preview /_calls/invitations/join", "book_id"),
    :shared_input("/_calls/invitations/preview /_calls/invitations/join", "code"),
  ])
}

// The test above lets a `:shared` route send anything. This one plays a scene twice, changing only
// a secret, and fails if any route then sends an outsider something different. spoilers.tests does
// the same for what's kept from a book's readers.
test "only staff can tell what a member's email address is" with scenarios {
  set_time_limit(5m)
  two_worlds.run(play, worlds => {
    (admin, (bo, _)) = (signed_in("admin"), invited("bo"))
    _ = worlds.secretly_either(
      owner: admin,
      outsiders: [bo, anonymous()],
      () => admin.post_call(Server.people.invite("Ann", "ann@example.com", :member)),
      () => admin.post_call(Server.people.invite("Ann", "amy@example.com", :member)),
    )
  })
}

// List what a lower role may use after `except`, so that a route that's added later is refused too.
const only_for_admins = """
  /_calls/people/* except /_calls/people/list /_calls/people/invite /_calls/people/withdraw
  /_calls/people/set_disabled
  """

// This is called for each of two users, on one server. If the test can't make an export work, it
// prints a line to add here, and a release waits for that.
fn set_up_users(name: Str) -> Customer {
  (user, signed_out, admin) = (joined(name), joined("old-{name}"), signed_in("admin"))
  expect signed_out.post("/_calls/sign_out", "").status() == 204
  ((clerk, _), (leaver, leaver_id)) =
    (invited("clerk-{name}", :staff), invited("left-{name}", :staff))
  friend = joined("friend-{name}")
  set_up_books(user, friend, name)
  Customer {
    people: [user, friend],
    staff: [copy admin, copy clerk],  // They may see every user's data.
    staff_only: ["/_calls/people/*"],
    refused: [(signed_out, "/_calls/account/my_name"), (clerk, only_for_admins)],
    leavers: [(leaver, admin.new_call(Server.people.set_disabled(leaver_id, true)))],
  }
}

// Gives the author a book that the reader is partway through.
fn start_reading(reader: TestClient, author: TestClient, name: Str) -> Text {
  book = add_book(author, "Book by {name}")
  writing = Writing { title: "Title by {name}", text: "Text by {name}" }
  author.send(Server.chapters.add(book, List.filled(4, writing)))
  reader.send(Server.invitations.join(book, code_of(author, book)))
  reader.send(Server.reading.open(book, 1))
  reader.send(Server.reading.react(book, 1, 4, "Guess for {name}"))
  reader.send(Server.reading.open(book, 2))
  book
}

// The user both writes and reads, so that every export has something to work on.
fn set_up_books(user: TestClient, friend: TestClient, name: Str) {
  book = start_reading(friend, user, name)
  mark_right(user, book, "friend-{name}", 1)
  abandoned = start_reading(friend, user, name)
  friend.send(Server.quitting.give_up(abandoned, 2, :predictable, "Twins, says friend-{name}"))
  user.send(Server.feedback.mark_note(note_of(user, abandoned, "friend-{name}"), true))
  _ = user.send(Server.comparison.with_earlier(start_round(user, book)))
  _ = start_reading(user, friend, name)
  user.send(Server.quitting.give_up(start_reading(user, friend, name), 2, :other, "Why for {name}"))
}
