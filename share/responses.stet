// The answers that a reader chooses from.

pub type Interest = Int where 1 <= it <= 5, "Rate your interest from 1 to 5."

pub table interest_label(interest: Interest) -> Str {
  1    => "Bored"
  2    => "Drifting"
  3    => "Curious"
  4    => "Eager"
  else => "Hooked"
}

pub table QuitReason | label: Str {
  too_slow           | "It's too slow"
  characters         | "I don't care about the characters"
  predictable        | "It's too predictable"
  confusing          | "I'm lost"
  not_for_me         | "It's not my kind of book"
  no_time            | "I don't have the time"
  other              | "Something else"
}
