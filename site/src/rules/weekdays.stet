// The days on which the library is open.
import json { Json }

pub table Weekday | label: Str {
  monday          | "Monday"
  tuesday         | "Tuesday"
  wednesday       | "Wednesday"
  thursday        | "Thursday"
  friday          | "Friday"
}

pub Weekday is Json

pub const day_count = 5
