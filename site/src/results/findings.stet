// What the figures say, in words. Each chart has one of these as its heading.
import locale
import ../../../src/comparison { Comparison }
import ../../../src/results { ChapterResult, Results, TwistResult }
import ../wording { revising_advice }

pub data Finding { headline: Text, detail: Text }

pub fn average(chapter: ChapterResult) -> F64? {
  if chapter.ratings.is_empty() { return none }
  F64(chapter.ratings.sum()) / F64(chapter.ratings.size)
}

pub fn readers(count: Int) -> Text { count.with_noun("reader", "readers") }

pub fn interest(results: Results) -> Finding {
  if results.biggest_drop is some(number) {
    chapter = results.chapters[number - 1]
    fall = F64(chapter.points_lost) / F64(chapter.ratings.size)
    amount: Text = if fall < 0.1 { "slightly" } else { fall.to_fixed(1) }
    return Finding {
      headline: "Interest faded most in chapter {number}",
      detail: "The {readers(chapter.ratings.size)} who rated it gave it {amount} less than chapter {number - 1}, on average.",
    }
  }

  if results.chapters.count(chapter => not chapter.ratings.is_empty()) < 2 {
    return Finding {
      headline: "It's too early to say where interest fades",
      detail: "That takes a reader who has rated two chapters.",
    }
  }

  Finding {
    headline: "Interest hasn't faded",
    detail: "On balance, no chapter's readers rated it below the one before.",
  }
}

pub fn quitting(results: Results) -> Finding {
  detail: Text = "Only those who said that they were giving up count as having quit."
  total = results.chapters.sum(chapter => chapter.quit)
  if total == 0 { return Finding { headline: "Nobody has given up", detail } }

  places = results.chapters.filter(chapter => chapter.quit > 0).map(chapter => "{chapter.number}")
  headline: Text = match places {
    [only] => "{readers(total)} gave up at chapter {only}"
    else => "{readers(total)} gave up, at chapters {locale.list(places)}"
  }

  Finding { headline, detail }
}

pub fn foresight(twist: TwistResult) -> Finding {
  headline: Text = if twist.obvious_by is some(number) {
    was_obvious_by(number)
  } else if twist.foresaw > 0 {
    "The twist was guessed, but isn't obvious"
  } else {
    "Nobody has foreseen the twist"
  }

  Finding {
    headline,
    detail: "{readers(twist.foresaw)} guessed it before opening chapter {twist.number}, and {twist.surprised} got there without guessing it.",
  }
}

// The same verdict in a line, for a round's totals, which already say how many foresaw it.
pub fn foresight_in_brief(results: Results) -> Text {
  twist = results.twist else return "No chapter is noted as revealing the twist."
  verdict = twist.obvious_by.map(was_obvious_by) else "The twist isn't obvious"
  if still_to_mark(results) is some(caveat) { "{verdict}. {caveat}" } else { "{verdict}." }
}

fn was_obvious_by(number: Int) -> Text { "The twist was obvious by chapter {number}" }

// What goes with a verdict on the twist while there are guesses that could change it.
pub fn still_to_mark(results: Results) -> Text? {
  if results.unmarked == 0 { return none }
  "This may change, with {results.unmarked.with_noun("guess", "guesses")} still to mark."
}

// Gives "+2.7", "−1.0" or "0.0".
pub fn change_text(tenths: Int) -> Text {
  sign: Str = if tenths > 0 { "+" } else if tenths < 0 { "−" } else { "" }
  "{sign}{tenths.abs() / 10}.{tenths.abs() % 10}"
}

pub fn revision(compared: Comparison) -> Finding {
  if compared.chapters.all(it => it.number is none or it.earlier_number is none) {
    return Finding { headline: "These rounds have no chapters in common", detail: revising_advice }
  }

  chapters = compared.later.results.chapters
  headline: Text = match (compared.gained_most, compared.lost_most) {
    (some(gained), some(lost)) => "Chapter {label(chapters[gained - 1])} gained most, and chapter {label(chapters[lost - 1])} lost most"
    (some(gained), none) => "Chapter {label(chapters[gained - 1])} gained most, and none lost"
    (none, some(lost)) => "Chapter {label(chapters[lost - 1])} lost most, and none gained"
    _ if compared.chapters.any(it => it.change_in_tenths is not none) => "No chapter gained or lost"
    else => "It's too early to say what changed"
  }

  Finding {
    headline,
    detail: "Chapters are numbered as in round {compared.later.round}. A change takes at least two ratings in each round.",
  }
}

// Gives "3", or "3 (The Letter)".
fn label(chapter: ChapterResult) -> Text {
  if chapter.title.is_blank() { "{chapter.number}" } else { "{chapter.number} ({chapter.title})" }
}
