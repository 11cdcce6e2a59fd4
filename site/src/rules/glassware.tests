test "every glass catches light from one end to the other, but only while it hangs" {
  var rng = random.new(1)
  var glasses = full_set(edit rng)
  for edit glass in glasses {
    glass.hang(point(400.0, 300.0))
    glass.angle = 30.0
    some(:edge(from, to)) = glass.obstacle()?.shape else panic("it catches no light")
    expect from.distance_to(point(363.63, 279.0)) < 0.01
    expect to.distance_to(point(436.37, 321.0)) < 0.01
    glass.stow()
    expect glass.obstacle() is none
  }
}
