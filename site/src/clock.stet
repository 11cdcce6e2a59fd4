// Runs the day by the browser's frames, from dawn until dusk.
import ./chime
import ./dusk/evenings
import ./game
import ./news
import ./saved_weeks

// If the browser stalls, the day skips no more than this many milliseconds.
const longest_frame = 250

task keep_time {
  run while game.phase == :running

  // This tab may have missed another's dusk. If the day can't be kept, the keeper is told at once.
  saved_weeks.read_again()

  var last_frame = (await Window.next_frame()).round()
  while not game.day.is_over() {
    now = (await Window.next_frame()).round()
    already_finished = game.tally.size
    play_frame((now - last_frame).to_int_clamped(0, longest_frame))
    announce_books(already_finished)
    last_frame = now
  }

  game.end_day(evenings.save(game.week, game.day))
}

fn play_frame(milliseconds: Size) {
  // All of a frame counts, so that cutting it doesn't make dusk later.
  claim game.day.is_over() or game.day.age() == old game.day.age() + milliseconds

  // A frame is cut at a cloud's edge, so that nobody reads into the cloud by the clear sun's light.
  // It's cut at 6 pm too, so that the rest of it counts toward closing time.
  var left = milliseconds
  while left > 0 and not game.day.is_over() {
    invariant game.day.is_over() or game.day.age() + left == old game.day.age() + milliseconds

    steady = game.day.steady_for(left)
    game.advance(steady)
    left -= steady
  }
}

fn announce_books(already_finished: Size) {
  for place, reader in game.tally {
    if place < already_finished { continue }
    news.announce(reader)
    chime.ring(place)
  }
}

task pause_when_hidden {
  loop {
    await Window.wait_for(["visibilitychange"])
    game.pause()
  }
}
