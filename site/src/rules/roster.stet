// Who comes to the vault in a week, what they read and where they sit.
import random { Rng }
import ./masonry { Vault, alcove_count }
import ./reading { Book, Ticket }

// Each alcove has six readers in a week, and Monday brings the first three.
pub const reader_count = 36
const monday_count = 18

// Two readers are there at dawn, and after that one is due every so many milliseconds.
const early_readers = 2
const arrival_gap = 8000

const hues = [12, 205, 42, 335, 160, 265, 85]

const names: List<Text> = [
  "Ada", "Basil", "Cleo", "Dov", "Edda", "Farid", "Greta", "Hugo", "Imani", "Jun", "Kasia", "Lev",
  "Mirela", "Nuno", "Odile", "Pim", "Quill", "Rumi", "Sanne", "Tycho", "Uma", "Vesna", "Wim",
  "Yara",
]

pub const titles: List<Text> = [
  "A History of Moths", "On Borrowed Light", "The Salt Almanac", "Letters to a Mole",
  "An Atlas of Echoes", "The Patient Root", "Minor Eclipses", "A Grammar of Bees",
  "The Well Digger", "Notes on Dust", "The Ninth Stair", "Lost Weathers",
  "Of Owls and Debts", "The Glass Orchard", "Slow Rivers", "A Life of Lichen",
  "The Last Sundial", "Tunnel Songs", "Advice to Comets", "The Ink Merchant",
  "Tides of the Moon", "Small Volcanoes", "The Quiet Bell", "Rumors of Noon",
]

// Those who come after Monday are drawn from lists of their own, so that none comes twice.
const later_names: List<Text> = [
  "Anouk", "Bram", "Cyrus", "Dalia", "Emil", "Freya", "Gil", "Hana", "Ivo", "Jorun", "Kofi",
  "Lotte", "Milo", "Nadia", "Oren", "Petra", "Rafi", "Suki", "Teo", "Ulla", "Viggo", "Wren", "Xena",
  "Zeno",
]

const later_titles: List<Text> = [
  "A Cloud Primer", "The Amber Key", "Maps of Sleep", "The Tin Heron",
  "On Keeping Snails", "A Winter of Figs", "The Paper Ferry", "Lesser Stars",
  "The Wax Museum", "Songs for Bats", "The Long Thaw", "A Book of Knots",
  "The Blue Cistern", "Errors of Geese", "The Chalk Road", "Eleven Shadows",
  "The Moss Bishop", "A Theory of Rain", "Wet Boots", "The Idle Loom",
  "Fables of Flint", "The Deep Pantry", "Hymns to Fog", "The Spare Moon",
]

// Monday's readers. Every alcove gets three, and the later ones may need more light.
pub fn tickets(edit rng: Rng, vault: Vault) -> List<Ticket> {
  claim every later in 0..result.size {
    every earlier in 0..later { result[earlier].book.title != result[later].book.title }
  }

  claim result.size == 18 and every ticket in result { titles.has(ticket.book.title) }

  // Only the first two are there at dawn, and they have an alcove each.
  claim every i, ticket in result {
    if i < 2 { identical(ticket.alcove, vault.alcoves[i]) } else { ticket.due > 0 }
  }

  chosen_names = rng.sample(names, monday_count)
  chosen_titles = rng.sample(titles, monday_count)

  prove every later in 0..chosen_titles.size {
    every earlier in 0..later { chosen_titles[earlier] != chosen_titles[later] }
  }

  var issued = List<Ticket>()
  for i, alcove in seating(edit rng) {
    invariant issued.size == i and i <= chosen_titles.size
    invariant every at, ticket in issued { ticket.book.title == chosen_titles[at] }

    is_early = i < early_readers
    issued.push(Ticket {
      name: chosen_names[i],
      book: Book { title: chosen_titles[i], pages: page_count(edit rng) },
      candles: 10 + 5 * rng.below(if is_early { 3 } else { 5 + i / alcove_count }),
      alcove: vault.alcoves[alcove],
      due: if is_early { 0 } else { (i + 1 - early_readers) * arrival_gap },
      hue: hues[i % hues.size],
    })
  }

  issued
}

// The rest of the week's readers, three more to an alcove.
pub fn later_tickets(edit rng: Rng, vault: Vault) -> List<Ticket> {
  claim result.size == 18 and every ticket in result { not titles.has(ticket.book.title) }
  claim every later in 0..result.size {
    every earlier in 0..later { result[earlier].book.title != result[later].book.title }
  }

  chosen_names = rng.sample(later_names, reader_count - monday_count)
  chosen_titles = rng.sample(later_titles, reader_count - monday_count)

  prove every later in 0..chosen_titles.size {
    every earlier in 0..later { chosen_titles[earlier] != chosen_titles[later] }
  }

  var issued = List<Ticket>()
  for i, title in chosen_titles {
    invariant issued.size == i
    invariant every at, ticket in issued { ticket.book.title == chosen_titles[at] }

    issued.push(Ticket {
      name: chosen_names[i],
      book: Book { title, pages: page_count(edit rng) },
      candles: 10 + 5 * rng.below(7),
      alcove: vault.alcoves[i % alcove_count],
      due: 0,
      hue: hues[(monday_count + i) % hues.size],
    })
  }

  issued
}

fn page_count(edit rng: Rng) -> u16 { u16(120 + 4 * rng.below(28)) }

// The early readers take the top storey, which is the easiest to light.
fn seating(edit rng: Rng) -> List<Int> {
  every_alcove = List.filled_by(alcove_count, id => id)
  var order: List<Int> = every_alcove
  rng.shuffle(edit order[early_readers..])
  while order.size < monday_count { order += rng.sample(every_alcove, alcove_count) }
  order
}
