// The sun's course, and the beam that it sends down the shaft.
import math { pi }
import ./geometry { direction, point }
import ./masonry
import ./optics { Ray, candle }

// The day's twelve hours take three minutes. Time is in milliseconds since dawn.
pub const hour = 15_000
pub const dusk = 12 * hour
pub type Time = Int where 0 <= it <= dusk

// The beam is a bundle of parallel rays, so the edge of a mirror or a hat can take part of it.
pub const ray_count = 10
const ray_spacing = 2.0

// The beam pivots about the middle of the shaft, and leans this far at dawn and at dusk.
const pivot_depth = 22.0
const widest_lean = 18.0

// How much of the day has gone, from 0 to 1.
pub fn progress(time: Time) -> F64 { F64(time) / F64(dusk) }

// How high the sun is, from 0 on the horizon to 1 at noon.
pub fn altitude(time: Time) -> F64 { (pi * progress(time)).sin() }

// What the sun gives when no cloud covers it.
pub fn candles(time: Time) -> Size { 60 + (70.0 * altitude(time)).round().to_int_clamped(0, 70) }

// The rays at `time`, which carry `strength` candles between them.
pub fn beam(time: Time, strength: Size) -> List<Ray> {
  claim result.sum(ray => ray.light) == strength * candle
  claim every ray in result { ray.leaving is none and ray.bounces == 0 }

  heading = direction(90.0 + widest_lean * (2.0 * progress(time) - 1.0))
  light = strength * candle / ray_count
  List.filled_by(ray_count, i => {
    aside = (F64(i) - F64(ray_count - 1) / 2.0) * ray_spacing
    x = masonry.middle + (aside - pivot_depth * heading.x) / heading.y
    Ray { from: point(x, masonry.ground), heading, light }
  })
}

// The time as the library's clock shows it, which moves five minutes at a step.
pub fn clock(time: Time) -> Text {
  hours = 6 + time / hour
  minutes = time % hour * 12 / hour * 5
  "{(hours - 1) % 12 + 1}:{minutes.zero_pad(2)} {if hours < 12 { "am" } else { "pm" }}"
}
