// The whole game can be played from the keyboard.
import widgets/shortcuts { Command }
import ./game
import ./help
import ./rules/daylight { only_glass_moved }
import ./rules/geometry { point }
import ./rules/glassware { glass_count }
import ./rules/grips

const stride = 8.0

// Glass that's taken from the rack is hung at this height, which is open air in every vault.
const hoist_y = 320.0

pub type Move = pick(id: Int) | slide(dx: F64, dy: F64) | turn(degrees: F64) | stow | pause | help

const glass_commands: List<Command<Move>> = [
  Command { id: :slide(-stride, 0.0), label: "Move it left", keys: "left" },
  Command { id: :slide(stride, 0.0), label: "Move it right", keys: "right" },
  Command { id: :slide(0.0, -stride), label: "Move it up", keys: "up" },
  Command { id: :slide(0.0, stride), label: "Move it down", keys: "down" },
  Command { id: :turn(-0.5), label: "Turn it left", keys: "a" },
  Command { id: :turn(0.5), label: "Turn it right", keys: "d" },
  Command { id: :turn(-5.0), label: "Swing it left", keys: "shift+a" },
  Command { id: :turn(5.0), label: "Swing it right", keys: "shift+d" },
  Command { id: :stow, label: "Put it away", keys: "x" },
]

const page_commands: List<Command<Move>> = [
  Command { id: :pause, label: "Pause or go on", keys: "p" },
  Command { id: :help, label: "Show this help", keys: "?" },
]

// The help lists these, and describes the picks in one sentence. They never change, but as a
// constant they'd stall app.stet's proofs, which can't show again that each one's keys are valid.
pub var listed = glass_commands + page_commands

const picks: List<Command<Move>> = List.filled_by(glass_count, id => {
  Command { id: Move.pick(id), label: "Pick a glass", keys: "{id + 1}" }
})

var listener = shortcuts.Listener()

// The glass that the keys act on.
pub var picked: Int? = none

pub fn put_down() { @picked = none }

// The arrows are left to scroll the page, unless there's a glass for them to move.
fn commands() -> List<Command<Move>> {
  if not game.is_open { return page_commands }
  if @picked is none { page_commands + picks } else { page_commands + picks + glass_commands }
}

pub fn press(event: KeyEvent) {
  claim game.load_morning never called

  if @listener.press(event, commands()) is some(move) { obey(move, event.repeat) }
}

fn obey(move: Move, is_repeat: Bool) {
  claim only_glass_moved(game.day, old game.day)

  match move {
    :pause => if not is_repeat { game.toggle_pause() }
    :help => help.open()
    :pick(id) => pick(id)
    else => adjust(move)
  }
}

fn pick(id: Int) {
  @picked = id
  game.rearrange((edit day) => {
    edit glass = day.glasses[id]
    if not glass.is_hung() { glass.hang(point(glass.slot().x, hoist_y)) }
  })

  game.begin_if_ready()
}

fn adjust(move: Move) {
  id = @picked else return
  game.rearrange((edit day) => match move {
    :slide(dx, dy) => grips.carry(edit day, id, day.glasses[id].center() + point(dx, dy))
    :turn(degrees) => day.glasses[id].turn(degrees)
    else => day.glasses[id].stow()
  })

  if not game.day.glasses[id].is_hung() { put_down() }
  game.begin_if_ready()
}
