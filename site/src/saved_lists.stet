// The browser keeps lists that have an entry for each vault.
import json { Json, RawJson }

// One entry that can't be read doesn't take the other vaults' with it. If none can, this gives an
// empty list, since with none a slot would go on showing entries that a reload wouldn't.
pub fn read_each<T: Json + Owned>(text: Str) -> List<T>? {
  // saved/ records the bests as whole lists, so they have to go on being read that way first.
  if json.try_decode<List<T>>(text) is some(whole) { return whole }

  parts = json.try_decode<List<RawJson>>(text) else []
  parts.filter_map(part => json.try_decode<T>(part.text()))
}
