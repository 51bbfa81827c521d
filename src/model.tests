// Plays generated steps on both the real server and a plain model of NOTES.md, and compares what
// each accepts and what the author is then told. The model calls none of the server's code.
import calls { CallError, Seen }
import server/scenarios { TestClient, kill, start }
import ../share/responses { Interest }
import ./account { joined }
import ./books
import ./chapters { Writing, book_with_chapters }
import ./feedback { GuessId }
import ./invitations { new_reader }
import ./main { play }
import ./progress { Standing }
import ./results { ChapterResult, Results, TwistResult }
import ./twists { set_twist }
import ./reading
import ./readers
import ./quitting

with scenarios

type Person = bo | cy | di
type Number = Int where 1 <= it <= 4

type Step =
  | open_next(Person)
  | read_next(Person, Interest, is_right: Bool)  // opens a chapter if they need one, and reacts
  | give_up(Person)
  | mark(Person, Number, is_right: Bool)
  | set_removed(Person, Bool)
  | set_twist(Number)
  | set_complete(Bool)
  | add_chapter
  | delete_chapter(Number)
  | move_to_end(Number)
  | crash

type Steps = List<Step> where it.size <= 24

// ## The model

data Said { interest: Int, is_right: Bool? = none }

data Tester {
  opened: Int = 0,
  said: List<Said> = [],
  has_quit: Bool = false,
  is_removed: Bool = false,
}

// A chapter is known by its title.
data Model {
  titles: List<Text>,
  added: Int,
  twist_title: Text? = none,
  is_complete: Bool = false,
  testers: List<Tester>,
}

fn Model.standing(self, it: Tester) -> Standing {
  has_read_all = it.opened > 0 and it.said.size == @titles.size
  if it.has_quit { return :gave_up }
  if has_read_all and @is_complete { return :finished }
  if it.is_removed { return :removed }
  if has_read_all { :caught_up } else if it.opened == 0 { :not_started } else { :reading }
}

fn Tester.may_act(self) -> Bool { not @has_quit and not @is_removed }

fn Tester.knew_by(self, number: Int) -> Bool {
  @said[..min(number, @said.size)].any(it => it.is_right == true)
}

fn Model.chapter_result(self, number: Int, twist: Int?) -> ChapterResult {
  (raters, here) =
    (@testers.filter(it => it.said.size >= number), @testers.filter(it => it.opened == number))
  is_before_twist = twist is some(it) and number < it
  knew = raters.count(it => it.knew_by(number))
  ChapterResult {
    number,
    title: @titles[number - 1],
    ratings: raters.map(it => it.said[number - 1].interest),
    points_lost: raters.sum(
      it => it.said[max(0, number - 2)].interest - it.said[number - 1].interest
    ),
    read_past: @testers.count(it => it.opened > number)
      + here.count(it => @standing(it) is :finished),
    resting: here.count(it => it.may_act() and @standing(it) is not :finished),
    quit: here.count(it => it.has_quit),
    knew_twist: if is_before_twist { knew } else { none },
    is_obvious: is_before_twist and knew >= 2 and knew > raters.size - knew,
  }
}

fn Model.results(self) -> Results {
  twist = @titles.find_where(title => @twist_title == title).map(index => index + 1)
  by_chapter = List.filled_by(@titles.size, index => @chapter_result(index + 1, twist))
  most_lost = by_chapter.map(it => it.points_lost).max() else 0
  last_in_time = twist.map(it => it - 1) else @titles.size
  Results {
    standings: @testers.map(it => @standing(it)),
    returning: 0,
    chapters: by_chapter,
    is_complete: @is_complete,
    biggest_drop: by_chapter.first_where(
      it => it.points_lost == most_lost and most_lost > 0
    )?.number,
    quit_reasons: @testers.filter(it => it.has_quit).map(_ => :too_slow),
    twist: twist.map(number => TwistResult {
      number,
      foresaw: @testers.count(it => it.knew_by(number - 1)),
      surprised: @testers.count(it => it.opened >= number and not it.knew_by(number - 1)),
      obvious_by: by_chapter.first_where(it => it.is_obvious)?.number,
    }),
    unmarked: @testers.sum(
      it => it.said[..min(last_in_time, it.said.size)].count(said => said.is_right is none)
    ),
  }
}

// ## The steps

data Scene { ann: TestClient, book: Text, readers: List<TestClient>, reader_ids: List<Text> }

fn is_accepted(call: fn() fails CallError) -> Bool {
  call() catch refusal {
    expect refusal.kind is :forbidden | :not_found
    return false
  }

  true
}

fn Scene.open_next(self, edit model: Model, who: Int) {
  edit tester = model.testers[who]
  may = tester.may_act() and tester.said.size == tester.opened and tester.opened < model.titles.size
  expect may == is_accepted(() => @readers[who].send(Server.reading.open(@book, tester.opened + 1)))
  if may { tester.opened += 1 }
}

fn Scene.react(self, edit tester: Tester, who: Int, interest: Interest) {
  may = tester.may_act() and tester.said.size < tester.opened
  expect may == is_accepted(
    () => @readers[who].send(Server.reading.react(@book, tester.opened, interest, "Twins"))
  )
  if may { tester.said.push(Said { interest }) }
}

fn Scene.give_up(self, edit model: Model, who: Int) {
  tester = copy model.testers[who]
  may = tester.may_act() and tester.opened > 0 and model.standing(tester) is not :finished
  expect may == is_accepted(
    () => @readers[who].send(Server.quitting.give_up(@book, tester.opened, :too_slow))
  )
  if may { model.testers[who].has_quit = true }
}

fn Scene.mark(self, edit tester: Tester, who: Int, number: Int, is_right: Bool) {
  guess = GuessId { reader_id: @reader_ids[who], number }
  marking = Server.feedback.set_mark(guess, @book, if is_right { :right } else { :wrong })
  may = 1 <= number <= tester.said.size
  expect may == is_accepted(() => @ann.send(marking))
  if may { tester.said[number - 1].is_right = is_right }
}

// Moves a chapter to the end, or else deletes it.
fn Scene.take_out(self, edit model: Model, number: Int, is_moved: Bool) {
  if number > model.titles.size { return }
  heading = chapters.heading_of(@ann, @book, number)
  call = if is_moved {
    Server.chapters.move(@book, heading.id, none)
  } else {
    Server.chapters.delete(@book, Seen.of(heading))
  }

  may = model.testers.all(it => it.opened < number)
  expect may == is_accepted(() => @ann.send(call))
  if not may { return }
  title = model.titles.remove(number - 1)
  if is_moved { model.titles.push(title) }
}

fn Scene.take_step(self, edit model: Model, step: Step) {
  match step {
    :open_next(person) => @open_next(edit model, Int(person))
    :read_next(person, interest, is_right) => {
      who = Int(person)
      @open_next(edit model, who)
      edit tester = model.testers[who]
      @react(edit tester, who, interest)
      if is_right { @mark(edit tester, who, tester.opened, true) }
    }
    :give_up(person) => @give_up(edit model, Int(person))
    :mark(person, number, is_right) =>
      @mark(edit model.testers[Int(person)], Int(person), number, is_right)
    :set_removed(person, is_removed) => {
      @ann.send(Server.readers.set_removed(@book, @reader_ids[Int(person)], is_removed))
      model.testers[Int(person)].is_removed = is_removed
    }
    :set_twist(number) => if model.titles.get(number - 1) is some(title) {
      set_twist(@ann, @book, number)
      model.twist_title = title
    }
    :set_complete(is_complete) => {
      @ann.send(Server.books.set_complete(@book, is_complete))
      model.is_complete = is_complete
    }
    :add_chapter => {
      model.added += 1
      model.titles.push("Part {model.added}")
      @ann.send(Server.chapters.add(@book, [
        Writing { title: "Part {model.added}", text: "Rain." },
      ]))
    }
    :delete_chapter(number) => @take_out(edit model, number, false)
    :move_to_end(number) => @take_out(edit model, number, true)
    :crash => {
      kill()
      start([])
    }
  }
}

// Each reader's ratings come first, with every guess of 4 or more marked as right, so that the
// steps often start from a book that's well under way.
type HeadStart = List<Interest> where it.size <= 3

test "the server agrees with a plain model" (
  bo: HeadStart,
  cy: HeadStart,
  di: HeadStart,
  steps: Steps,
) {
  set_time_limit(5m)
  play(() => {
    ann = joined("ann")
    book = book_with_chapters(ann, 3)
    readers = Person.all.map(person => new_reader(ann, book, person.name))
    scene = Scene {
      ann,
      book,
      readers,
      reader_ids: ann.send(Server.readers.list(book)).map(it => copy it.id),
    }

    var model = Model {
      titles: ["Part 1", "Part 2", "Part 3"],
      added: 3,
      testers: List.filled(3, Tester {}),
    }

    var opening: List<Step> = [:set_twist(3)]
    for (person, ratings) in [(Person.bo, bo), (Person.cy, cy), (Person.di, di)] {
      for interest in ratings { opening.push(:read_next(person, interest, interest >= 4)) }
    }

    for step in opening + steps {
      scene.take_step(edit model, step)
      expect ann.send(Server.results.summary(book)) == model.results()
    }
  })
}
