import calls { Seen }
import server/scenarios { TestClient, kill, start }
import ./account { joined, signed_in }
import ./chapters { Writing, book_with_chapters, heading_of }
import ./invitations { new_reader }
import ./main { play }
import ./reading { read_on }
import ./rounds { bo_returns, delete_round, start_round, two_rounds }

with scenarios

fn compare(author: TestClient, book: Str, round: Int? = none) -> Comparison {
  author.send(Server.comparison.with_earlier(book, round))
}

fn row(number: Int?, earlier_number: Int?, change_in_tenths: Int? = none) -> ComparedChapter {
  ComparedChapter { number, earlier_number, change_in_tenths }
}

test "a chapter is followed however it's moved or rewritten, and a returning reader isn't counted" {
  play(() => {
    (ann, first, second) = two_rounds()
    if each(false, true) { bo_returns(ann, second) }
    shown = compare(ann, second)
    expect shown.chapters
      == [row(1, 2, 27), row(2, 1, -10), row(3, none), row(4, 4, 0), row(none, 3)]
    expect shown.gained_most == 1 and shown.lost_most == 2
    expect shown.later.results == ann.send(Server.results.summary(second))
    expect shown.earlier.results == ann.send(Server.results.summary(first))
  })
}

test "a round is compared with any earlier one that remains, by default the nearest" {
  play(() => {
    (ann, first, second) = two_rounds()
    third = start_round(ann, second)
    expect [compare(ann, third), compare(ann, third, 1)].map(it => it.earlier.round) == [2, 1]
    for round in [0, 2, 3, 4] {
      expect compare(ann, second, round) fails e and e.kind is :not_found
    }

    expect compare(ann, first) fails e and e.kind is :not_found
    expect compare(signed_in("flo"), second) fails e and e.kind is :not_found

    delete_round(ann, second)
    kill()
    start([])
    read_on(new_reader(ann, third, "jo"), third, [5])
    expect compare(ann, third, 2) fails e and e.kind is :not_found
    shown = compare(ann, third)
    expect shown.earlier.round == 1 and shown.chapters[0] == row(1, 2)
    expect shown.earlier.results.chapters[1].ratings == [2, 2, 1]
    expect shown.later.results.chapters[0].ratings == [5]
    expect shown.gained_most is none and shown.lost_most is none
  })
}

test "an added chapter is new, even with an old one's title and text, or in the earlier round" {
  play(() => {
    ann = joined("ann")
    first = book_with_chapters(ann, 3)
    second = start_round(ann, first)
    for number in [3, 1] {
      ann.send(Server.chapters.delete(second, Seen.of(heading_of(ann, second, number))))
    }

    for book in [first, second] {
      ann.send(Server.chapters.add(book, [Writing { title: "Part 1", text: "Text of 1." }]))
    }

    expect compare(ann, second).chapters
      == [row(1, 2), row(2, none), row(none, 1), row(none, 3), row(none, 4)]
  })
}
