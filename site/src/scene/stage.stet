// The picture of the vault, from back to front.
import ../game
import ../hand
import ../keys
import ../rules/grips
import ./alcoves { Globe, Nook, Plaque }
import ./backdrop { Backdrop }
import ./beams { Beams }
import ./fittings { Handle, Mark, Piece, Rack }
import ./paths
import ./people { Person }
import ./pointer_hint { PointerHint }
import ./sky { Sky }

pub view Stage() {
  <Backdrop vault={game.vault}/>
  <svg
    id="vault"
    viewBox={paths.view_box}
    role="group"
    aria-label="The vault"
    class.can-grab={hand.grip is not none}
    class.holding={hand.is_holding}
    on.pointerdown={hand.press(event)}
    on.pointermove={hand.move(event)}
    on.pointerup={hand.release(event)}
    on.pointercancel={hand.release(event)}
    on.pointerleave={hand.leave()}
  >
    <defs>
      <radialGradient id="glow">
        <stop offset="0" stop-color="#fff2c2"/>
        <stop offset="0.35" stop-color="#ffc766" stop-opacity="0.5"/>
        <stop offset="1" stop-color="#ff9d3c" stop-opacity="0"/>
      </radialGradient>
      <radialGradient id="aura">
        <stop offset="0.6" stop-color="#9cc8ff" stop-opacity="0.7"/>
        <stop offset="1" stop-color="#9cc8ff" stop-opacity="0"/>
      </radialGradient>
      <radialGradient id="lamplight" r="0.75">
        <stop offset="0" stop-color="#ffc766" stop-opacity="0.6"/>
        <stop offset="1" stop-color="#e0762a" stop-opacity="0.2"/>
      </radialGradient>
    </defs>
    <Sky time={game.day.time} is_cloudy={game.is_cloudy}/>
    for desk in game.all_desks { <Nook desk={desk}/> }
    for i, reader in game.day.readers key i { <Person reader={reader} time={game.day.time}/> }
    <path class="pier" d={paths.around(game.vault.pier())}/>
    <Beams legs={game.legs} time={game.day.time} is_cloudy={game.is_cloudy}/>
    for glass in game.day.glasses { <Mark glass={glass}/> }
    for desk in game.all_desks {
      <Globe desk={desk}/>
      if desk.reader is not none or desk.is_glowing() { <Plaque desk={desk}/> }
    }
    <Glassware/>
    if game.dawn_tip?.drag is some((from, to)) and not hand.is_holding {
      <PointerHint from={from} to={to}/>
    }
  </svg>
}

view Glassware() {
  <Rack glasses={game.day.glasses}/>
  for glass in game.day.glasses {
    is_gripped = hand.grip?.glass() == glass.id
    if glass.is_hung() {
      <Handle
        glass={glass}
        spot={grips.handle(glass, game.legs)}
        is_active={is_gripped and hand.grip is some(:aim(_, _))}
      />
    }
    <Piece glass={glass} is_active={is_gripped or keys.picked == glass.id}/>
  }
}
