// Plays generated steps on both the real server and a plain model of NOTES.md, and compares what
// each accepts and what the author is then told. The model calls none of the server's code.
import calls { CallError, Seen }
import server/scenarios { TestClient, kill, start }
import ../share/responses { Interest }
import ./account { joined }
import ./books
import ./chapters { Writing }
import ./comparison { ComparedChapter }
import ./feedback { GuessId, NoteId }
import ./helpers {
  book_with_chapters, delete_round, heading_of, join_round, new_reader, set_twist, start_round,
}
import ./main { play }
import ./progress { Standing }
import ./results { ChapterResult, Results, TwistResult }
import ./reading
import ./readers
import ./quitting

with scenarios

type Person = bo | cy | di
type Number = Int where 1 <= it <= 4

type Step =
  | open_next(Person)
  | read_next(Person, Interest, is_right: Bool)  // opens a chapter if they need one, and reacts
  | give_up(Person, has_note: Bool)
  | leave_right_note(Person, opens_next: Bool)  // so that marked notes are common
  | mark(Person, Number, is_right: Bool)
  | mark_note(Person, is_right: Bool)
  | set_removed(Person, Bool)
  | set_twist(Number)
  | set_complete(Bool)
  | add_chapter
  | delete_chapter(Number)
  | move_to_end(Number)
  | crash

type Steps = List<Step> where it.size <= 24

// ## The model

data Said { interest: Int, is_right: Bool? = none }

data Tester {
  opened: Int = 0,
  said: List<Said> = [],
  has_quit: Bool = false,
  has_note: Bool = false,
  is_note_right: Bool = false,
  is_removed: Bool = false,
  is_returning: Bool = false,
  has_moved_on: Bool = false,
}

// A chapter is known by its title.
data Model {
  titles: List<Text>,
  added: Int,
  twist_title: Text? = none,
  is_complete: Bool = false,
  testers: List<Tester>,
}

fn Model.standing(self, it: Tester) -> Standing {
  has_read_all = it.opened > 0 and it.said.size == @titles.size
  if it.has_quit { return :gave_up }
  if has_read_all and @is_complete { return :finished }
  if it.is_removed { return :removed }
  if it.has_moved_on { return :moved_on }
  if has_read_all { :caught_up } else if it.opened == 0 { :not_started } else { :reading }
}

fn Tester.may_act(self) -> Bool { not @has_quit and not @is_removed and not @has_moved_on }

fn Tester.knew_by(self, number: Int) -> Bool {
  @said[..min(number, @said.size)].any(it => it.is_right == true)
}

// A marked note is a right guess after their last reaction, unless they had opened the twist.
fn Tester.with_note_as_guess(self, twist: Int?) -> Tester {
  var tester = copy self
  if @is_note_right and twist is some(number) and @opened < number {
    tester.said[@said.size - 1].is_right = true
  }

  tester
}

fn Model.chapter_result(self, number: Int, twist: Int?) -> ChapterResult {
  (raters, here) =
    (@testers.filter(it => it.said.size >= number), @testers.filter(it => it.opened == number))
  is_before_twist = twist is some(it) and number < it
  knew = raters.count(it => it.with_note_as_guess(twist).knew_by(number))
  ChapterResult {
    number,
    title: @titles[number - 1],
    ratings: raters.map(it => it.said[number - 1].interest),
    points_lost: raters.sum(
      it => it.said[max(0, number - 2)].interest - it.said[number - 1].interest
    ),
    read_past: @testers.count(it => it.opened > number)
      + here.count(it => @standing(it) is :finished),
    resting: here.count(it => it.may_act() and @standing(it) is not :finished),
    quit: here.count(it => it.has_quit),
    knew_twist: if is_before_twist { knew } else { none },
    is_obvious: is_before_twist and knew >= 2 and knew > raters.size - knew,
  }
}

fn Model.results(self) -> Results {
  fresh = Model { ..self, testers: @testers.filter(it => not it.is_returning) }
  fresh.add_up(@testers.size - fresh.testers.size)
}

fn Model.add_up(self, returning: Int) -> Results {
  twist = @titles.find_where(title => @twist_title == title).map(index => index + 1)
  by_chapter = List.filled_by(@titles.size, index => @chapter_result(index + 1, twist))
  most_lost = by_chapter.map(it => it.points_lost).max() else 0
  last_in_time = twist.map(it => it - 1) else @titles.size
  Results {
    standings: @testers.map(it => @standing(it)),
    returning,
    chapters: by_chapter,
    is_complete: @is_complete,
    biggest_drop: by_chapter.first_where(
      it => it.points_lost == most_lost and most_lost > 0
    )?.number,
    quit_reasons: @testers.filter(it => it.has_quit).map(_ => :too_slow),
    twist: twist.map(number => TwistResult {
      number,
      foresaw: @testers.count(it => it.with_note_as_guess(number).knew_by(number - 1)),
      surprised: @testers.count(it => it.opened >= number and not it.knew_by(number - 1)),
      obvious_by: by_chapter.first_where(it => it.is_obvious)?.number,
    }),
    unmarked: @testers.sum(
      it => it.said[..min(last_in_time, it.said.size)].count(said => said.is_right is none)
    ),
  }
}

// ## The steps

data Scene {
  ann: TestClient,
  book: Text,
  readers: List<TestClient>,
  reader_ids: List<Text>,
  may_move_on: Bool = false,
}

fn is_accepted(call: fn() fails CallError) -> Bool {
  call() catch refusal {
    expect refusal.kind is :forbidden | :not_found
    return false
  }

  true
}

fn Scene.open_next(self, edit model: Model, who: Int) {
  edit tester = model.testers[who]
  may = tester.may_act() and tester.said.size == tester.opened and tester.opened < model.titles.size
  expect may == is_accepted(
    () => @readers[who].send(Server.reading.open(@book, tester.opened + 1, @may_move_on))
  )
  if may { tester.opened += 1 }
}

fn Scene.react(self, edit tester: Tester, who: Int, interest: Interest) {
  may = tester.may_act() and tester.said.size < tester.opened
  expect may == is_accepted(
    () => @readers[who].send(Server.reading.react(@book, tester.opened, interest, "Twins"))
  )
  if may { tester.said.push(Said { interest }) }
}

fn Scene.give_up(self, edit model: Model, who: Int, has_note: Bool) {
  tester = copy model.testers[who]
  may = tester.may_act() and tester.opened > 0 and model.standing(tester) is not :finished
  note: Str = if has_note { "Twins" } else { " " }
  expect may == is_accepted(
    () => @readers[who].send(Server.quitting.give_up(@book, tester.opened, :too_slow, note))
  )
  if may {
    model.testers[who] = Tester { ..tester, has_quit: true, has_note }
  }
}

fn Scene.mark(self, edit tester: Tester, who: Int, number: Int, is_right: Bool) {
  guess = GuessId { reader_id: @reader_ids[who], number }
  marking = Server.feedback.set_mark(guess, @book, if is_right { :right } else { :wrong })
  may = 1 <= number <= tester.said.size
  expect may == is_accepted(() => @ann.send(marking))
  if may { tester.said[number - 1].is_right = is_right }
}

fn Scene.mark_note(self, edit tester: Tester, who: Int, is_right: Bool) {
  note = NoteId { book_id: @book, reader_id: @reader_ids[who] }
  may = tester.has_note and not tester.said.is_empty()
  expect may == is_accepted(() => @ann.send(Server.feedback.mark_note(note, is_right)))
  if may { tester.is_note_right = is_right }
}

// Moves a chapter to the end, or else deletes it.
fn Scene.take_out(self, edit model: Model, number: Int, is_moved: Bool) {
  if number > model.titles.size { return }
  heading = heading_of(@ann, @book, number)
  call = if is_moved {
    Server.chapters.move(@book, heading.id, none)
  } else {
    Server.chapters.delete(@book, Seen.of(heading))
  }

  may = model.testers.all(it => it.opened < number)
  expect may == is_accepted(() => @ann.send(call))
  if not may { return }
  title = model.titles.remove(number - 1)
  if is_moved { model.titles.push(title) }
}

fn Scene.take_step(self, edit model: Model, step: Step) {
  match step {
    :open_next(person) => @open_next(edit model, Int(person))
    :read_next(person, interest, is_right) => {
      who = Int(person)
      @open_next(edit model, who)
      edit tester = model.testers[who]
      @react(edit tester, who, interest)
      if is_right { @mark(edit tester, who, tester.opened, true) }
    }
    :give_up(person, has_note) => @give_up(edit model, Int(person), has_note)
    :leave_right_note(person, opens_next) => {
      who = Int(person)
      if opens_next { @open_next(edit model, who) }
      @give_up(edit model, who, true)
      @mark_note(edit model.testers[who], who, true)
    }
    :mark(person, number, is_right) =>
      @mark(edit model.testers[Int(person)], Int(person), number, is_right)
    :mark_note(person, is_right) =>
      @mark_note(edit model.testers[Int(person)], Int(person), is_right)
    :set_removed(person, is_removed) => {
      @ann.send(Server.readers.set_removed(@book, @reader_ids[Int(person)], is_removed))
      model.testers[Int(person)].is_removed = is_removed
    }
    :set_twist(number) => if model.titles.get(number - 1) is some(title) {
      set_twist(@ann, @book, number)
      model.twist_title = title
    }
    :set_complete(is_complete) => {
      @ann.send(Server.books.set_complete(@book, is_complete))
      model.is_complete = is_complete
    }
    :add_chapter => {
      model.added += 1
      model.titles.push("Part {model.added}")
      @ann.send(Server.chapters.add(@book, [
        Writing { title: "Part {model.added}", text: "Rain." },
      ]))
    }
    :delete_chapter(number) => @take_out(edit model, number, false)
    :move_to_end(number) => @take_out(edit model, number, true)
    :crash => {
      kill()
      start([])
    }
  }
}

// Each reader's ratings come first, with every guess of 4 or more marked as right, so that the
// steps often start from a book that's well under way.
type HeadStart = List<Interest> where it.size <= 3

fn opening(bo: HeadStart, cy: HeadStart, di: HeadStart) -> List<Step> {
  var steps: List<Step> = [:set_twist(3)]
  for (person, ratings) in [(Person.bo, bo), (Person.cy, cy), (Person.di, di)] {
    for interest in ratings { steps.push(:read_next(person, interest, interest >= 4)) }
  }

  steps
}

// Ann's book of three chapters, which these people have joined.
fn new_book(names: [Str] = ["bo", "cy", "di"]) -> (Scene, Model) {
  ann = joined("ann")
  book = book_with_chapters(ann, 3)
  readers = names.map(name => new_reader(ann, book, name))
  reader_ids = ann.send(Server.readers.list(book)).map(it => copy it.id)
  testers = List.filled(names.size, Tester {})
  (
    Scene { ann, book, readers, reader_ids },
    Model { titles: ["Part 1", "Part 2", "Part 3"], added: 3, testers },
  )
}

test "the server agrees with a plain model" (
  bo: HeadStart,
  cy: HeadStart,
  di: HeadStart,
  steps: Steps,
) {
  set_time_limit(5m)
  play(() => {
    (scene, first_model) = new_book()
    var model = first_model
    for step in opening(bo, cy, di) + steps {
      scene.take_step(edit model, step)
      expect scene.ann.send(Server.results.summary(scene.book)) == model.results()
    }
  })
}

// ## Rounds

type Pick = Int where 0 <= it <= 2  // It counts back from the latest round, and wraps around.

type RoundStep =
  | start_round(Pick)
  | delete_round(Pick)
  | in_round(Pick, Step)
  | read_in(Pick, Person, Interest)  // so that readers often change rounds

type RoundSteps = List<RoundStep> where it.size <= 16

data ModelRound { number: Int, scene: Scene, model: Model }

// `has_read` says who has opened a chapter of any round, and `added` counts every round's chapters.
data ModelRounds { rounds: List<ModelRound>, last_number: Int, has_read: List<Bool>, added: Int }

fn ModelRounds.picked(self, pick: Pick) -> Int { @rounds.size - 1 - pick % @rounds.size }

fn ModelRounds.start(edit self, index: Int) {
  ModelRound { scene, model, .. } = copy @rounds[index]
  if index < @rounds.size - 1 {
    expect start_round(scene.ann, scene.book) fails e and e.kind is :forbidden
    return
  }

  book = start_round(scene.ann, scene.book)
  for reader in scene.readers { join_round(reader, scene.ann, book) }
  @last_number += 1
  @rounds.push(ModelRound {
    number: @last_number,
    scene: Scene { ..scene, book },
    model: Model { ..model, testers: @has_read.map(it => Tester { is_returning: it }) },
  })
}

fn ModelRounds.step_in(edit self, index: Int, step: Step) {
  had_begun = @rounds[index].model.testers.map(it => it.opened > 0)
  edit round = @rounds[index]
  round.model.added = @added
  round.scene.take_step(edit round.model, step)
  @added = @rounds[index].model.added
  for who, had in had_begun {
    if had or @rounds[index].model.testers[who].opened == 0 { continue }
    for other in 0..@rounds.size {
      if other == index { continue }
      edit tester = @rounds[other].model.testers[who]
      if tester.opened > 0 { tester.has_moved_on = true }
      if not @has_read[who] { tester.is_returning = true }
    }

    @has_read[who] = true
  }
}

fn ModelRounds.take_step(edit self, step: RoundStep) {
  match step {
    :start_round(pick) => @start(@picked(pick))
    :delete_round(pick) => if @rounds.size > 1 {
      scene = @rounds.remove(@picked(pick)).scene
      delete_round(scene.ann, scene.book)
    }
    :in_round(pick, inner) => @step_in(@picked(pick), inner)
    :read_in(pick, person, interest) =>
      @step_in(@picked(pick), :read_next(person, interest, interest >= 4))
  }
}

// An average in sixtieths, which is exact for up to six readers.
fn sixtieths(chapter: ChapterResult?) -> Int? {
  ratings = try chapter?.ratings
  if ratings.size < 2 { none } else { ratings.sum() * 60 / ratings.size }
}

fn ModelRound.check_comparison(self, earlier: ModelRound) {
  (now, was) = (@model.results().chapters, earlier.model.results().chapters)
  titles = @model.titles + earlier.model.titles.filter(title => not @model.titles.has(title))
  var expected = List<ComparedChapter>(), changes = List<Int>()
  for title in titles {
    (a, b) = (was.first_where(it => it.title == title), now.first_where(it => it.title == title))
    change = if sixtieths(a) is some(x) and sixtieths(b) is some(y) { some(y - x) } else { none }
    changes.push(change else 0)
    tenths = change.map(it => if it < 0 { (it - 3) / 6 } else { (it + 3) / 6 })
    expected.push(ComparedChapter {
      number: b?.number,
      earlier_number: a?.number,
      change_in_tenths: tenths,
    })
  }

  shown = @scene.ann.send(Server.comparison.with_earlier(@scene.book, earlier.number))
  expect shown.chapters == expected
    and (shown.later.round, shown.earlier.round) == (@number, earlier.number)
  expect shown.gained_most
    == changes.find_where(it => it > 0 and changes.max() == it).map(index => index + 1)
  expect shown.lost_most
    == changes.find_where(it => it < 0 and changes.min() == it).map(index => index + 1)
}

test "every round agrees with a plain model, whatever is done in the others" (
  bo: HeadStart,
  cy: HeadStart,
  di: HeadStart,
  regulars: [HeadStart; 4],
  steps: RoundSteps,
) {
  set_time_limit(5m)
  play(() => {
    (scene, model) = new_book(["bo", "cy", "di", "ed", "flo", "gus", "hal"])
    first = ModelRound { number: 1, scene: Scene { ..scene, may_move_on: true }, model }
    var all = ModelRounds {
      rounds: [first],
      last_number: 1,
      has_read: List.filled(7, false),
      added: 3,
    }

    for step in opening(bo, cy, di) { all.step_in(0, step) }
    all.start(0)

    // Two more people read each of these rounds and no other, so that there are changes to compare.
    for index, ratings in regulars {
      who = 3 + index
      edit round = all.rounds[index % 2]
      for interest in ratings {
        round.scene.open_next(edit round.model, who)
        round.scene.react(edit round.model.testers[who], who, interest)
      }

      all.has_read[who] = not ratings.is_empty()
      all.rounds[1 - index % 2].model.testers[who].is_returning = all.has_read[who]
    }

    for step in steps {
      all.take_step(step)
      for index, round in all.rounds {
        expect scene.ann.send(Server.results.summary(round.scene.book)) == round.model.results()
        for earlier in all.rounds[..index] { round.check_comparison(earlier) }
      }
    }
  })
}
