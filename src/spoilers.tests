// Each of these plays a scene twice, changing only one secret, and fails if any route then sends a
// reader something different. That covers the queries that are added later too.
import calls { Edit }
import server/scenarios { TestClient, anonymous }
import server/two_worlds { Worlds }
import ./account { signed_in }
import ./chapters { Writing }
import ./feedback
import ./helpers {
  code_of, guess_of, heading_of, journal_of, mark_right, new_reader, note_of, read_on, revise,
  revision, set_removed, set_twist, start_round,
}
import ./invitations
import ./main { play }
import ./reading
import ./samples { ann_and_bo }
import ./twists { TwistNote }
import ./books

with scenarios

const wedding = Writing { title: "Wedding", text: "Reader, she married him." }

test "a reader can't tell what the twist is, or which chapter has it" {
  set_time_limit(5m)
  two_worlds.run(play, worlds => {
    (ann, book, bo) = ann_and_bo()
    read_on(bo, book, [3])
    blank = ann.send(Server.twists.note(book))
    twins = TwistNote { chapter_id: heading_of(ann, book, 2).id, summary: "Twins" }
    ghost = TwistNote { chapter_id: heading_of(ann, book, 3).id, summary: "A ghost" }
    _ = worlds.secretly_either(
      owner: ann,
      outsiders: [bo, anonymous()],
      () => ann.post_call(Server.twists.update(book, Edit.of(blank, twins))),
      () => ann.post_call(Server.twists.update(book, Edit.of(blank, ghost))),
    )

    read_on(bo, book, [3])
  })
}

test "a reader can't tell how their guess was marked" {
  set_time_limit(5m)
  two_worlds.run(play, worlds => {
    (ann, book, bo) = ann_and_bo()
    read_on(bo, book, [3])
    marking = Server.feedback.set_mark(guess_of(ann, book, "bo", 1), book, :right)
    _ = worlds.secretly(owner: ann, outsiders: [bo], () => ann.post_call(marking))
  })
}

test "no reader can tell that a parting note was marked" {
  set_time_limit(5m)
  two_worlds.run(play, worlds => {
    (ann, book, bo) = ann_and_bo()
    cy = new_reader(ann, book, "cy")
    for reader in [bo, cy] { read_on(reader, book, [3]) }
    bo.send(Server.quitting.give_up(book, 1, :predictable, "Twins"))
    marking = Server.feedback.mark_note(note_of(ann, book, "bo"), true)
    _ = worlds.secretly(owner: ann, outsiders: [bo, cy], () => ann.post_call(marking))
  })
}

test "neither a reader nor an admin can tell what's in a locked chapter" {
  set_time_limit(5m)
  two_worlds.run(play, worlds => {
    (ann, book, bo) = ann_and_bo()
    bo.send(Server.reading.open(book, 1))
    revising = revision(ann, book, 3, wedding)
    _ = worlds.secretly(
      owner: ann,
      outsiders: [bo, signed_in("admin")],
      () => ann.post_call(revising),
    )
  })
}

test "a reader can't tell what another has said, or that they've given up" {
  set_time_limit(5m)
  two_worlds.run(play, worlds => {
    (ann, book, bo) = ann_and_bo()
    cy = new_reader(ann, book, "cy")
    read_on(bo, book, [3])
    cy.send(Server.reading.open(book, 1))
    _ = worlds.secretly(owner: cy, outsiders: [bo], () => {
      cy.send(Server.reading.react(book, 1, 1, "Twins"))
      cy.post_call(Server.quitting.give_up(book, 1, :predictable))
    })
  })
}

test "a reader can't tell that there's another round, or what happens in it" {
  set_time_limit(5m)
  two_worlds.run(play, worlds => {
    (ann, book, bo) = ann_and_bo()
    cy = new_reader(ann, book, "cy")
    read_on(bo, book, [3])
    _ = worlds.secretly(owner: ann, outsiders: [bo, anonymous()], () => {
      second = start_round(ann, book)
      revise(ann, second, 1, wedding)
      cy.send(Server.invitations.join(second, code_of(ann, second)))

      // The outsiders try every code that they overhear, and one that works is an invitation.
      ann.send(Server.invitations.turn_off(second))
      cy.post_call(Server.reading.open(second, 1))
    })
  })
}

// ## Readers who aren't partway through
// It would be tempting to tell someone who has stopped how it all turns out.

// In one world only, Ann notes a twist, marks Bo's first guess as right and rewrites the `hidden`
// chapters, and Cy reacts and gives up.
fn keep_secrets_from(
  edit worlds: Worlds,
  bo: TestClient,
  ann: TestClient,
  book: Str,
  hidden: [Int],
) {
  cy = new_reader(ann, book, "cy")
  cy.send(Server.reading.open(book, 1))
  _ = worlds.secretly(owner: ann, outsiders: [bo], () => {
    set_twist(ann, book, 2)
    mark_right(ann, book, "bo", 1)
    for number in hidden { revise(ann, book, number, wedding) }
    cy.send(Server.reading.react(book, 1, 1, "Twins"))
    cy.post_call(Server.quitting.give_up(book, 1, :predictable))
  })
}

test "a reader who has finished still can't tell the twist, a mark or what another said" {
  set_time_limit(5m)
  two_worlds.run(play, worlds => {
    (ann, book, bo) = ann_and_bo()
    ann.send(Server.books.set_complete(book, true))
    read_on(bo, book, [3, 4, 5])
    expect journal_of(bo, book).bookmark.standing is :finished
    keep_secrets_from(edit worlds, bo, ann, book, [])
  })
}

test "a reader who has given up learns no secret, and nothing of the chapters that they left" {
  set_time_limit(5m)
  two_worlds.run(play, worlds => {
    (ann, book, bo) = ann_and_bo()
    read_on(bo, book, [2])
    bo.send(Server.quitting.give_up(book, 1, :too_slow))
    keep_secrets_from(edit worlds, bo, ann, book, [2, 3])
  })
}

test "a reader who has been removed learns no secret, and nothing of any chapter" {
  set_time_limit(5m)
  two_worlds.run(play, worlds => {
    (ann, book, bo) = ann_and_bo()
    read_on(bo, book, [3])
    set_removed(ann, book, "bo", true)
    keep_secrets_from(edit worlds, bo, ann, book, [1, 2, 3])
  })
}
