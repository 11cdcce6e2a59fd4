// The day that's being played.
import ./rules/daylight { Day }

pub var day = Day(1)

pub live vault = @day.vault
pub live legs = @day.legs()
