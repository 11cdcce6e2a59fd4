expect [0, 2 * hour, 6 * hour, dusk].map(time => candles(time)) == [60, 95, 130, 60]
expect clock(0) == "6:00 am" and clock(dusk) == "6:00 pm"
expect clock(6 * hour - 1) == "11:55 am" and clock(6 * hour + hour / 2) == "12:30 pm"

test "the beam swings from right to left, and is upright at noon" {
  expect [0, 6 * hour, dusk].map(time => beam(time, 60)[0].heading.degrees().round())
    == [72.0, 90.0, 108.0]
}
