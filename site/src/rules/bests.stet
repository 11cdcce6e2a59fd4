// How bests are kept, whether they're of days or of weeks. A list has one for each vault.

pub trait Best {
  vault_number(self) -> Int
  is_in_range(self) -> Bool
  beats(self, holder: Self) -> Bool
}

// One that's out of range counts as none.
fn counts_for<T: Best>(best: T, vault: Int) -> Bool {
  best.vault_number() == vault and best.is_in_range()
}

pub fn find<T: Best + Copy>(saved: [T], vault: Int) -> T? {
  saved.first_where(best => counts_for(best, vault))
}

// Replaces what the challenger's vault has, unless that counts and is as good.
pub fn enter<T: Best + Owned>(edit saved: List<T>, take challenger: T) {
  vault = challenger.vault_number()
  if saved.any(holder => counts_for(holder, vault) and not challenger.beats(holder)) { return }
  saved.retain(other => other.vault_number() != vault)
  saved.push(challenger)
}
