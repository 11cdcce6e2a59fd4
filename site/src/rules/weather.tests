test "the days have none to four different cloudy hours, between 8 am and 4 pm" (seed: u32) {
  for count, weekday in Weekday.all {
    weather = forecast(seed, weekday)
    expect Set.of(weather.cloudy_hours).size == count
    cloudy = List.filled_by(12, i => 6 + i).filter(hour => weather.is_cloudy((hour - 6) * 15_000))
    expect cloudy.size == count and cloudy.all(hour => 8 <= hour < 16)
  }
}

test "any of the eight hours can be Tuesday's" {
  hours = List.filled_by(100, seed => forecast(seed + 1, :tuesday).cloudy_hours[0])
  expect Set.of(hours).size == 8
}

test "a cloud halves the sun for just its own hour, rounding down" {
  weather = Weather { cloudy_hours: [2] }
  expect [29_999, 30_000, 37_500, 44_999, 45_000].map(time => weather.candles(time))
    == [95, 47, 51, 54, 109]
}

expect [29_700, 29_900, 30_000, 44_999].map(
  time => Weather { cloudy_hours: [2] }.steady_for(time, 250)
) == [250, 100, 250, 1]

expect Weather { cloudy_hours: [6] }.words() == "Forecast: 1 cloudy hour, at 12 pm."

expect Weather { cloudy_hours: [2, 5, 9] }.words()
  == "Forecast: 3 cloudy hours, at 8 am, 11 am and 3 pm."
