// The clouds of one day, and what they leave of the sun.
import random
import ./sun { Time }
import ./weekdays { Weekday }

// Hours are counted from dawn, so these are the eight between 8 am and 4 pm.
const hours_that_may_cloud: List<Int> = [2, 3, 4, 5, 6, 7, 8, 9]

pub data Weather { cloudy_hours: List<Int> = [] }

// Monday is clear, and each day has one more cloudy hour than the last.
pub fn forecast(seed: Int, weekday: Weekday) -> Weather {
  claim result.cloudy_hours.size == Int(weekday)
  claim every hour in result.cloudy_hours { 8 <= 6 + hour < 16 }
  claim every i in 1..result.cloudy_hours.size {
    result.cloudy_hours[i - 1] < result.cloudy_hours[i]
  }

  var rng = random.stream(seed, Int(weekday))
  Weather { cloudy_hours: rng.sample(hours_that_may_cloud, Int(weekday)).sorted() }
}

pub fn Weather.is_cloudy(self, time: Time) -> Bool { @cloudy_hours.has(time / sun.hour) }

pub fn Weather.candles(self, time: Time) -> Size {
  claim if (any hour in @cloudy_hours { 15_000 * hour <= time < 15_000 * (hour + 1) }) {
    2 * result <= sun.candles(time) <= 2 * result + 1
  } else {
    result == sun.candles(time)
  }

  if @is_cloudy(time) { sun.candles(time) / 2 } else { sun.candles(time) }
}

pub spec fn Weather.is_steady(self, time: Time, milliseconds: Int) -> Bool {
  every moment in time..time + milliseconds {
    @cloudy_hours.has(moment / 15_000) == @is_cloudy(time)
  }
}

// How many of the next `milliseconds` can pass with no cloud coming or going. They do on the hour.
pub fn Weather.steady_for(self, time: Time, milliseconds: Size) -> Size {
  claim result <= milliseconds and (result > 0 or milliseconds == 0)
  claim @is_steady(time, result)

  if @cloudy_hours.is_empty() {
    milliseconds
  } else {
    min(milliseconds, sun.hour - time % sun.hour)
  }
}

// As in "Forecast: 2 cloudy hours, at 9 am and 2 pm."
pub fn Weather.words(self) -> Text {
  var hours = @cloudy_hours.map(hour => sun.clock(hour * sun.hour).replace(":00", ""))
  last = hours.pop() else return "Forecast: clear all day."
  listed = if hours.is_empty() { last } else { "{hours.join(", ")} and {last}" }
  "Forecast: {@cloudy_hours.size.with_noun("cloudy hour", "cloudy hours")}, at {listed}."
}
