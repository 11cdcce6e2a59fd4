test "more books win, and between two full weeks the earlier finish does" {
  worst_first: List<Outcome> = [
    :short(0),
    :short(1),
    :short(35),
    :full(:friday, 180_000),
    :full(:friday, 7500),
    :full(:thursday, 20_001),
    :full(:thursday, 20_000),
    :full(:tuesday, 170_000),
  ]
  for i, challenger in worst_first {
    for j, holder in worst_first { expect beats(challenger, holder) == (i > j) }
  }
}
