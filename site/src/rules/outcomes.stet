// How a week ended, and which of two did better.
import json { Json }
import ./roster { readers_in_a_week }
import ./sun { Time }
import ./weekdays { Weekday }

// A full week has the moment of its last book.
pub type Outcome = short(books: Int) | full(on: Weekday, at: Time)
pub Outcome is Json

pub table beats(challenger: Outcome, holder: Outcome) -> Bool {
  :short(books) | :short(held)            => books > held
  :short(_)     | :full(_, _)             => false
  :full(_, _)   | :short(_)               => true
  :full(on, at) | :full(held_on, held_at) => (Int(on), at) < (Int(held_on), held_at)
}

pub table headline(outcome: Outcome) -> Text {
  :short(books) => "{books} of {readers_in_a_week} books this week"
  :full(_, _)   => "All {readers_in_a_week} books, by {brief(outcome)}"
}

pub table brief(outcome: Outcome) -> Text {
  :short(books) => "{books} of {readers_in_a_week}"
  :full(on, at) => "{on.label} {sun.clock(at)}"
}
