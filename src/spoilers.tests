// Each of these plays a scene twice, changing only one secret, and fails if any route then sends a
// reader something different. That covers the queries that are added later too.
import calls { Edit }
import server/scenarios { anonymous }
import server/two_worlds
import ./account { signed_in }
import ./chapters { Writing, heading_of }
import ./feedback { guess_of }
import ./invitations { new_reader }
import ./main { play }
import ./reading { ann_and_bo, read_on }
import ./twists { TwistNote }

with scenarios

test "a reader can't tell what the twist is, or which chapter has it" {
  set_time_limit(5m)
  two_worlds.run(play, worlds => {
    (ann, book, bo) = ann_and_bo()
    read_on(bo, book, [3])
    blank = ann.send(Server.twists.note(book))
    twins = TwistNote { chapter_id: heading_of(ann, book, 2).id, summary: "Twins" }
    ghost = TwistNote { chapter_id: heading_of(ann, book, 3).id, summary: "A ghost" }
    _ = worlds.secretly_either(
      owner: ann,
      outsiders: [bo, anonymous()],
      () => ann.post_call(Server.twists.update(book, Edit.of(blank, twins))),
      () => ann.post_call(Server.twists.update(book, Edit.of(blank, ghost))),
    )

    read_on(bo, book, [3])
  })
}

test "a reader can't tell how their guess was marked" {
  set_time_limit(5m)
  two_worlds.run(play, worlds => {
    (ann, book, bo) = ann_and_bo()
    read_on(bo, book, [3])
    marking = Server.feedback.set_mark(guess_of(ann, book, "bo", 1), book, :right)
    _ = worlds.secretly(owner: ann, outsiders: [bo], () => ann.post_call(marking))
  })
}

test "neither a reader nor an admin can tell what's in a locked chapter" {
  set_time_limit(5m)
  two_worlds.run(play, worlds => {
    (ann, book, bo) = ann_and_bo()
    bo.send(Server.reading.open(book, 1))
    last = heading_of(ann, book, 3).id
    was = ann.send(Server.chapters.one(book, last)).writing
    rewrite = Edit.of(was, Writing { title: "Wedding", text: "Reader, she married him." })
    _ = worlds.secretly(owner: ann, outsiders: [bo, signed_in("admin")], () => {
      ann.post_call(Server.chapters.update(book, last, rewrite))
    })
  })
}

test "a reader can't tell what another has said, or that they've given up" {
  set_time_limit(5m)
  two_worlds.run(play, worlds => {
    (ann, book, bo) = ann_and_bo()
    cy = new_reader(ann, book, "cy")
    read_on(bo, book, [3])
    cy.send(Server.reading.open(book, 1))
    _ = worlds.secretly(owner: cy, outsiders: [bo], () => {
      cy.send(Server.reading.react(book, 1, 1, "Twins"))
      cy.post_call(Server.reading.give_up(book, 1, :predictable))
    })
  })
}
