// What a vault's number decides, apart from its clouds.
import random
import ./glassware { Glass }
import ./masonry { Vault }
import ./reading { Ticket }
import ./roster
import ./weekdays { day_count }

// `tickets` is the week's list, and `glasses` is the glass as it stands at every dawn.
pub data Draw { vault: Vault, tickets: List<Ticket>, glasses: List<Glass> }

// A saved week holds only its vault's number and bookmarks. So any change to these draws, or to
// their order, would give the weeks that people have saved to other readers.
pub fn draw(seed: Int) -> Draw {
  claim result.tickets.size == 36
  claim every later in 0..result.tickets.size {
    every earlier in 0..later {
      result.tickets[earlier].book.title != result.tickets[later].book.title
    }
  }

  var rng = random.new(seed)
  vault = masonry.carve(edit rng)
  first_half = roster.tickets(edit rng, vault, :first)
  glasses = glassware.full_set(edit rng)

  // Each day's clouds have one of the seed's streams, and this is the next.
  var second_rng = random.stream(seed, day_count)
  second_half = roster.tickets(edit second_rng, vault, :second)
  Draw { vault, tickets: first_half + second_half, glasses }
}
