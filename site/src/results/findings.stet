// What the figures say, in words. Each chart has one of these as its heading.
import locale
import ../../../src/results { ChapterResult, Results, TwistResult }

pub data Finding { headline: Text, detail: Text }

pub fn average(chapter: ChapterResult) -> F64? {
  if chapter.ratings.is_empty() { return none }
  F64(chapter.ratings.sum()) / F64(chapter.ratings.size)
}

pub fn readers(count: Int) -> Text { count.with_noun("reader", "readers") }

pub fn interest(results: Results) -> Finding {
  if results.biggest_drop is some(number) {
    chapter = results.chapters[number - 1]
    fall = F64(chapter.points_lost) / F64(chapter.ratings.size)
    amount: Text = if fall < 0.1 { "slightly" } else { fall.to_fixed(1) }
    return Finding {
      headline: "Interest faded most in chapter {number}",
      detail: "The {readers(chapter.ratings.size)} who rated it gave it {amount} less than chapter {number - 1}, on average.",
    }
  }

  if results.chapters.count(chapter => not chapter.ratings.is_empty()) < 2 {
    return Finding {
      headline: "It's too early to say where interest fades",
      detail: "That takes a reader who has rated two chapters.",
    }
  }

  Finding {
    headline: "Interest hasn't faded",
    detail: "On balance, no chapter's readers rated it below the one before.",
  }
}

pub fn quitting(results: Results) -> Finding {
  detail: Text = "Only those who said that they were giving up count as having quit."
  total = results.chapters.sum(chapter => chapter.quit)
  if total == 0 { return Finding { headline: "Nobody has given up", detail } }

  places = results.chapters.filter(chapter => chapter.quit > 0).map(chapter => "{chapter.number}")
  headline: Text = match places {
    [only] => "{readers(total)} gave up at chapter {only}"
    else => "{readers(total)} gave up, at chapters {locale.list(places)}"
  }

  Finding { headline, detail }
}

pub fn foresight(twist: TwistResult) -> Finding {
  headline: Text = if twist.obvious_by is some(number) {
    "The twist was obvious by chapter {number}"
  } else if twist.foresaw > 0 {
    "The twist was guessed, but isn't obvious"
  } else {
    "Nobody has foreseen the twist"
  }

  Finding {
    headline,
    detail: "{readers(twist.foresaw)} guessed it before opening chapter {twist.number}, and {twist.surprised} got there without guessing it.",
  }
}
