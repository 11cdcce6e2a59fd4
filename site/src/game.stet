// The day that's being played. clock.stet moves it on, and mornings.stet says when to replace it.
import ./dusk/evenings { Evening }
import ./hand
import ./help
import ./keys
import ./questions
import ./rules/advice
import ./rules/daylight { Day }
import ./rules/desks { survey }
import ./rules/exposures { Exposure }
import ./rules/weeks { Week }
import ./saved_weeks
import ./vaults

// At dawn the sun waits, so that the keeper can set out the glass.
pub type Phase = dawn | running | paused | dusk

// The week as it stood at this day's dawn.
pub var week = saved_weeks.upcoming(vaults.number)
pub var day = @week.morning()
pub var evening: Evening? = none
pub var phase = Phase.dawn
pub var exposure = Exposure()

pub live today = @week.today()
pub live vault = @day.vault
pub live is_cloudy = @day.weather.is_cloudy(@day.time)
pub live legs = @day.legs()
pub live all_desks = survey(@day, @legs)
pub live tally = @day.tally()
pub live count = "{@tally.size} of {@day.readers.size.with_noun("book", "books")} finished"

pub live dawn_tip: advice.Tip? = if @phase != :dawn {
  none
} else if @today == :monday {
  advice.at_dawn(@day, @legs, @all_desks)
} else {
  advice.Tip { words: @day.weather.words() }
}

// Whether the glass can be moved.
pub live is_open = @phase is :dawn | :running and not questions.is_open

// The pointer and the keys change the day through here, and only what they do to its glass is kept.
pub fn rearrange(change: fn(edit Day)) {
  claim identical((@day.time, @day.vault, @day.readers), old (@day.time, @day.vault, @day.readers))
  claim identical((@day.overtime, @day.weather), old (@day.overtime, @day.weather))
  claim if old @phase is :paused | :dusk or old questions.is_open { identical(@day, old @day) }

  if not @is_open { return }
  var changed = copy @day
  change(edit changed)
  @day.glasses = changed.glasses
}

// Monday begins by itself once everyone who came at dawn can read.
pub fn begin_if_ready() {
  claim identical(@day, old @day)

  if @today != :monday { return }
  if @phase == :dawn and @all_desks.all(desk => desk.status() is :vacant | :reading) { run() }
}

// Goes to the morning of the first day that hasn't reached dusk. It changes nothing that's saved.
pub fn load_morning() {
  saved_weeks.read_again()
  @week = saved_weeks.upcoming(vaults.number)
  (@day, @exposure, @phase, @evening) = (@week.morning(), Exposure(), :dawn, none)
  keys.put_down()
  hand.let_go()
}

// Whether the day has begun, and has yet to reach dusk.
pub fn is_in_progress() -> Bool {
  claim result == (@phase != :dawn and @phase != :dusk)

  @phase is :running | :paused
}

pub fn run() {
  claim identical(@day, old @day)
  claim if old questions.is_open { @phase == old @phase }

  if questions.is_open { return }

  // A drag can end, and so begin the day, after the help has been opened.
  if @phase is :dawn | :paused {
    @phase = if help.is_open { :paused } else { :running }
  }
}

pub fn pause() {
  claim identical(@day, old @day)

  if @phase == :running { @phase = :paused }
}

pub fn toggle_pause() {
  claim identical(@day, old @day)

  if @phase == :running { pause() } else { run() }
}

// Lets one of the clock's steps pass, and adds its light to the picture at dusk.
pub fn advance(milliseconds: Size) {
  proved require @day.is_one_step(milliseconds)
  claim daylight.keeps_progress(@day.readers, old @day.readers)
  claim @day.age() == min(old @day.age() + milliseconds, 183_000)

  (start, shining) = (@day.time, @legs)
  @day.advance(milliseconds)
  @exposure.record(shining, start, @day.time)
}

pub fn end_day(evening: Evening) { (@phase, @evening) = (:dusk, evening) }
