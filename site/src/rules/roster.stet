// Who comes to the vault in a week, what they read and where they sit.
import random { Rng }
import ./masonry { Vault, alcove_count }
import ./reading { Book, Ticket }

// A week's list is drawn in two halves, each of which has three readers for every alcove.
pub type Half = first | second
pub const readers_in_a_week = 36
const readers_in_a_half = 18

// Two readers are there at Monday's dawn, and after that one is due every so many milliseconds.
const early_readers = 2
const arrival_gap = 8000

const hues = [12, 205, 42, 335, 160, 265, 85]

const first_half_names: List<Text> = [
  "Ada", "Basil", "Cleo", "Dov", "Edda", "Farid", "Greta", "Hugo", "Imani", "Jun", "Kasia", "Lev",
  "Mirela", "Nuno", "Odile", "Pim", "Quill", "Rumi", "Sanne", "Tycho", "Uma", "Vesna", "Wim",
  "Yara",
]

const first_half_titles: List<Text> = [
  "A History of Moths", "On Borrowed Light", "The Salt Almanac", "Letters to a Mole",
  "An Atlas of Echoes", "The Patient Root", "Minor Eclipses", "A Grammar of Bees",
  "The Well Digger", "Notes on Dust", "The Ninth Stair", "Lost Weathers",
  "Of Owls and Debts", "The Glass Orchard", "Slow Rivers", "A Life of Lichen",
  "The Last Sundial", "Tunnel Songs", "Advice to Comets", "The Ink Merchant",
  "Tides of the Moon", "Small Volcanoes", "The Quiet Bell", "Rumors of Noon",
]

// The second half is drawn from lists of its own, so that no name or title comes twice.
const second_half_names: List<Text> = [
  "Anouk", "Bram", "Cyrus", "Dalia", "Emil", "Freya", "Gil", "Hana", "Ivo", "Jorun", "Kofi",
  "Lotte", "Milo", "Nadia", "Oren", "Petra", "Rafi", "Suki", "Teo", "Ulla", "Viggo", "Wren", "Xena",
  "Zeno",
]

const second_half_titles: List<Text> = [
  "A Cloud Primer", "The Amber Key", "Maps of Sleep", "The Tin Heron",
  "On Keeping Snails", "A Winter of Figs", "The Paper Ferry", "Lesser Stars",
  "The Wax Museum", "Songs for Bats", "The Long Thaw", "A Book of Knots",
  "The Blue Cistern", "Errors of Geese", "The Chalk Road", "Eleven Shadows",
  "The Moss Bishop", "A Theory of Rain", "Wet Boots", "The Idle Loom",
  "Fables of Flint", "The Deep Pantry", "Hymns to Fog", "The Spare Moon",
]

// Half of a week's list, in the order in which its readers come.
pub fn tickets(edit rng: Rng, vault: Vault, half: Half) -> List<Ticket> {
  claim every later in 0..result.size {
    every earlier in 0..later { result[earlier].book.title != result[later].book.title }
  }

  claim result.size == 18
  claim every ticket in result { first_half_titles.has(ticket.book.title) == (half == :first) }

  // Only the first two are there at Monday's dawn, and they have an alcove each.
  claim if half == :first {
    every i, ticket in result {
      if i < 2 { identical(ticket.alcove, vault.alcoves[i]) } else { ticket.due > 0 }
    }
  }

  (start, all_names, all_titles) = match half {
    :first => (0, first_half_names, first_half_titles)
    :second => (readers_in_a_half, second_half_names, second_half_titles)
  }

  names = rng.sample(all_names, readers_in_a_half)
  titles = rng.sample(all_titles, readers_in_a_half)

  prove every later in 0..titles.size {
    every earlier in 0..later { titles[earlier] != titles[later] }
  }

  var issued = List<Ticket>()
  for i, alcove in seating(edit rng, half) {
    invariant issued.size == i and i <= titles.size
    invariant every at, ticket in issued { ticket.book.title == titles[at] }

    place = start + i
    issued.push(Ticket {
      name: names[i],
      book: Book { title: titles[i], pages: u16(120 + 4 * rng.below(28)) },
      candles: candles_needed(edit rng, most_candles(place)),
      alcove: vault.alcoves[alcove],
      due: due_on_monday(place),
      hue: hues[place % hues.size],
    })
  }

  issued
}

// Those who are further down the week's list may need more light.
table most_candles(place: Size) -> Int {
  0..=1  => 20
  2..=5  => 30
  6..=11 => 35
  else   => 40
}

fn candles_needed(edit rng: Rng, most: Int) -> Int { 10 + 5 * rng.below((most - 10) / 5 + 1) }

// The second half never comes on Monday, so it has no timetable.
fn due_on_monday(place: Size) -> Int {
  is_timed = early_readers <= place < readers_in_a_half
  if is_timed { (place + 1 - early_readers) * arrival_gap } else { 0 }
}

// The alcove of each reader in turn.
fn seating(edit rng: Rng, half: Half) -> List<Int> {
  if half == :second {
    return List.filled_by(readers_in_a_half, i => i % alcove_count)
  }

  // The early readers take the top storey, which is the easiest to light.
  every_alcove = List.filled_by(alcove_count, id => id)
  var order: List<Int> = every_alcove
  rng.shuffle(edit order[early_readers..])
  while order.size < readers_in_a_half { order += rng.sample(every_alcove, alcove_count) }
  order
}
