test "the first half has eighteen different readers and books, three to an alcove" (seed: u16) {
  var rng = random.new(seed)
  vault = masonry.carve(edit rng)
  issued = tickets(edit rng, vault, :first)
  expect issued.size == 18
  expect Set.of(issued.map(ticket => ticket.name)).size == 18
  expect Set.of(issued.map(ticket => ticket.book.title)).size == 18
  for alcove in vault.alcoves { expect issued.count(ticket => ticket.alcove == alcove) == 3 }
  expect issued.filter(ticket => ticket.due == 0).map(ticket => ticket.alcove.id) == [0, 1]

  // Even the weakest sun, of 60 candles, is enough for anyone.
  expect issued.all(ticket => 10 <= ticket.candles <= 40)
}
