// Opens data that was saved before there were rounds.
import server/scenarios
import ./account { signed_in }
import ./earlier_release { OldBook, play_after_upgrade }
import ./helpers { delete_round, join_round, start_round }
import ./rounds
import ./readers
import ./results

with scenarios

test "an older book is round 1, and those who had opened a chapter are returning in round 2" {
  book = OldBook {
    chapter_count: 40,
    text: "Rain.",
    is_complete: true,
    readers: [("bo", 2), ("cy", 0)],
  }

  play_after_upgrade(book, () => {
    ann = signed_in("ann")
    expect ann.send(Server.rounds.list("long")).remaining.map(it => it.number) == [1]
    before = ann.send(Server.results.summary("long"))
    expect before.standings.sorted_by(it => Int(it)) == [:not_started, :reading]
    expect (before.chapters.size, before.chapters[0].ratings, before.returning) == (40, [4], 0)

    second = start_round(ann, "long")
    expect ann.send(Server.results.summary("long")) == before
    if each(false, true) { delete_round(ann, "long") }
    join_round(signed_in("bo"), ann, second)
    expect ann.send(Server.readers.list(second)).map(it => it.is_returning) == [true]
    join_round(signed_in("cy"), ann, second)
    results = ann.send(Server.results.summary(second))
    expect results.standings == [:not_started] and results.returning == 1
  })
}
