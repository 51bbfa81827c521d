// Where a reader stands, in a word or two.
import ../../src/progress { Standing }

table standing_label(standing: Standing) -> Str {
  :not_started => "Not started"
  :reading     => "Reading"
  :caught_up   => "Caught up"
  :finished    => "Finished"
  :gave_up     => "Gave up"
  :removed     => "Removed"
  :moved_on    => "Moved on"
}

table tone(standing: Standing) -> Literal {
  :reading or :caught_up => "hue-1"
  :finished              => "success"
  :gave_up               => "danger"
  else                   => ""
}

pub view ReturningBadge() { <span class="badge hue-2 returning">"Returning"</span> }

pub view StandingBadge(standing: Standing) {
  <span class="badge {tone(standing)}">{standing_label(standing)}</span>
}
