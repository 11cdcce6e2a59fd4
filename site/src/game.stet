// The day that's being played.
import widgets/dialog
import ./dusk/evenings { Evening }
import ./hand
import ./help
import ./keys
import ./rules/advice
import ./rules/daylight { Day }
import ./rules/desks { survey }
import ./rules/exposures { Exposure }
import ./rules/weeks { Week }
import ./saved_weeks
import ./vaults

// At dawn the sun waits, so that the keeper can set out the glass.
pub type Phase = dawn | running | paused | dusk

pub const cost_of_giving_up = "Today's books won't be counted."

// The week as it stood at this day's dawn.
pub var week = saved_weeks.upcoming(vaults.number)
pub var day = @week.morning()
pub var evening: Evening? = none
pub var phase = Phase.dawn
pub var exposure = Exposure()

// Whether the keeper is being asked about giving up the day or the week.
var is_asking = false

tested claim if @is_asking { @phase != :running }
tested claim if @phase == :dawn { @week.saved() == saved_weeks.upcoming(vaults.number).saved() }

pub live today = @week.today()
pub live vault = @day.vault
pub live is_cloudy = @day.weather.is_cloudy(@day.time)
pub live legs = @day.legs()
pub live all_desks = survey(@day, @legs)
pub live tally = @day.tally()
pub live count = "{@tally.size} of {@day.readers.size.with_noun("book", "books")} finished"

// The day that the saved week goes on with, which another tab can change.
pub live next_weekday = saved_weeks.upcoming(@week.seed).today()

// Whether the saved week has changed since this day's dawn, so that the day wouldn't be kept.
pub live is_out_of_date = not saved_weeks.is_upcoming(@week)

pub live dawn_tip: advice.Tip? = if @phase != :dawn {
  none
} else if @today == :monday {
  advice.at_dawn(@day, @legs, @all_desks)
} else {
  advice.Tip { words: @day.weather.words() }
}

// Whether the glass can be moved.
pub live is_open = @phase is :dawn | :running and not @is_asking

// Other files change the day through here, and only what they do to its glass is kept.
pub fn rearrange(change: fn(edit Day)) {
  claim identical((@day.time, @day.vault, @day.readers), old (@day.time, @day.vault, @day.readers))
  claim identical((@day.overtime, @day.weather), old (@day.overtime, @day.weather))
  claim if old @phase is :paused | :dusk or old @is_asking { identical(@day, old @day) }

  if not @is_open { return }
  var changed = copy @day
  change(edit changed)
  @day.glasses = changed.glasses
}

// Monday begins by itself once everyone who came at dawn can read.
pub fn begin_if_ready() {
  claim identical(@day, old @day)

  if @today != :monday { return }
  if @phase == :dawn and @all_desks.all(desk => desk.status() is :vacant | :reading) { run() }
}

// Goes to the morning of the first day that hasn't reached dusk. It changes nothing that's saved.
fn start_over() {
  saved_weeks.read_again()
  @week = saved_weeks.upcoming(vaults.number)
  (@day, @exposure, @phase, @evening) = (@week.morning(), Exposure(), :dawn, none)
  keys.put_down()
  hand.let_go()
}

fn is_in_progress() -> Bool {
  claim result == (@phase is :running | :paused)

  @phase is :running | :paused
}

// Pauses a day that's in progress, and asks the keeper. At dawn and at dusk, nothing is asked.
pub fn may_give_up(question: Str, accept: Str) -> Bool {
  if not is_in_progress() { return true }

  await ask(question, cost_of_giving_up, accept)
}

fn ask(question: Str, cost: Str, accept: Str) -> Bool {
  pause()
  @is_asking = true
  is_sure = await dialog.confirm(question, detail: cost, accept: accept, decline: "Stay")
  @is_asking = false
  is_sure
}

pub action go_to_morning() {
  skip if running

  if await may_give_up("Start the day over?", "Start over") { give_up() }
}

pub action start_week_over() {
  skip if running

  // If the saved week changes behind the question, a yes throws nothing away, and it's asked again.
  var has_changed = false
  loop {
    saved_weeks.read_again()
    named = saved_weeks.upcoming(@week.seed)
    if not await may_forget(named, has_changed) { return }
    if saved_weeks.forget(named) {
      give_up()
      return
    }

    has_changed = true
  }
}

fn may_forget(named: Week, has_changed: Bool) -> Bool {
  standing = weeks.standing(named.today(), named.books())
  lead = if has_changed { "The saved week has just changed, to" } else { "The saved week is at" }
  cost = "{lead} {standing}. Those books and pages won't be kept. Your bests will."
  await ask("Start the week over?", cost, "Start over")
}

// This has its own name so that app.stet's claims can tell it from following the address, where
// the browser does the asking.
fn give_up() { start_over() }

task follow_address {
  restart on vaults.number

  start_over()
}

task follow_saved_week {
  run while @phase == :dawn and @is_out_of_date

  renew_dawn()
}

fn renew_dawn() {
  claim if old @phase != :dawn { identical((@week, @day, @phase), old (@week, @day, @phase)) }

  if @phase == :dawn { start_over() }
}

pub fn run() {
  claim identical(@day, old @day)
  claim if old @is_asking { @phase == old @phase }

  if @is_asking { return }

  // A drag can end, and so begin the day, after the help has been opened.
  if @phase is :dawn | :paused {
    @phase = if help.is_open { :paused } else { :running }
  }
}

pub fn pause() {
  claim identical(@day, old @day)

  if @phase == :running { @phase = :paused }
}

pub fn toggle_pause() {
  claim identical(@day, old @day)

  if @phase == :running { pause() } else { run() }
}

// Lets one of the clock's steps pass, and adds its light to the picture at dusk.
pub fn advance(milliseconds: Size) {
  proved require @day.is_one_step(milliseconds)
  claim daylight.keeps_progress(@day.readers, old @day.readers)
  claim @day.age() == min(old @day.age() + milliseconds, 183_000)

  (start, shining) = (@day.time, @legs)
  @day.advance(milliseconds)
  @exposure.record(shining, start, @day.time)
}

pub fn end_day(evening: Evening) { (@phase, @evening) = (:dusk, evening) }
