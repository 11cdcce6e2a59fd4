// The parts of the vault that never move. They're in an <svg> of their own, so that the browser
// needn't paint them again for each frame.
import random
import ../rules/masonry { Alcove, Vault, ground, hall_left, hall_right }
import ./paths

const shelf_width = 300
const shelf_height = 30
const shelves_to_a_storey = 6

pub view Backdrop(vault: Vault) {
  <svg class="backdrop" viewBox={paths.view_box} aria-hidden="true">
    <defs>
      <Shelves/>
      <pattern id="blocks" width="72" height="48" patternUnits="userSpaceOnUse">
        <path class="mortar" d="M0 1H72M0 25H72M14 1V25M50 25V48"/>
      </pattern>
      <radialGradient id="gloom" cx="0.5" cy="0.1" r="0.95">
        <stop offset="0" stop-color="#211a33" stop-opacity="0.66"/>
        <stop offset="1" stop-color="#08070f" stop-opacity="0.88"/>
      </radialGradient>
    </defs>
    <rect class="rock" y={ground} width={masonry.width} height={masonry.height}/>
    <path class="lining" stroke="url(#blocks)" d={paths.through(vault.hollow())}/>
    <Soil/>
    <path fill="url(#shelves)" d={paths.around(vault.hollow())}/>
    for alcove in vault.alcoves { <Door alcove={alcove}/> }
    <path fill="url(#gloom)" d={paths.around(vault.hollow())}/>
    for floor in masonry.floors if floor < masonry.hall_floor key "{floor}" {
      <Gallery floor={floor}/>
    }
    <path class="wall" d={paths.through(vault.hollow())}/>
  </svg>
}

data Spine { x: Int, foot: Int, width: Int, height: Int, hue: Int }

fn spines() -> List<Spine> {
  hues = [8, 24, 38, 165, 215, 345]
  var rng = random.new(1), all = List<Spine>()
  for shelf in 1..=shelves_to_a_storey {
    var x = 0
    while x < shelf_width {
      (width, height) = (4 + rng.below(5), 15 + rng.below(10))
      all.push(Spine {
        x,
        foot: shelf * shelf_height - 3,
        width,
        height,
        hue: hues[rng.below(hues.size)],
      })

      x += width + if rng.chance(0.08) { 9 } else { 1 }
    }
  }

  all
}

view Shelves() {
  <pattern
    id="shelves"
    x="50"
    y="10"
    width={shelf_width}
    height={shelves_to_a_storey * shelf_height}
    patternUnits="userSpaceOnUse"
  >
    <rect width={shelf_width} height={shelves_to_a_storey * shelf_height} fill="#120d12"/>
    for i, spine in spines() key i {
      <rect
        x={spine.x}
        y={spine.foot - spine.height}
        width={spine.width}
        height={spine.height}
        fill="hsl({spine.hue} 40% {30 + i % 5 * 4}%)"
      />
    }
    for shelf in 1..=shelves_to_a_storey {
      <rect class="timber" y={shelf * shelf_height - 3} width={shelf_width} height="3"/>
    }
    <path class="timber" d="M0 0h6v180h-6zM150 0h6v180h-6z"/>
  </pattern>
}

view Soil() {
  <path class="soil" d="M0 96H1000V128q-90 22-190 6T600 122T380 124T190 134T0 130z"/>
  <path
    class="roots"
    d="M128 96q-4 30-30 44t-26 44M128 96q10 34 2 60t14 50M130 104q30 10 44 40M100 139q-26 2-44-10M868 96q2 28 24 42t20 40M868 96q-12 22-8 52M890 137q24-4 42 8"
  />
  <path
    class="fossil"
    d="M905 208a3 3 0 1 1 5 3a7 7 0 1 1 4-11a12 12 0 0 1-6 19a17 17 0 0 1-20-14"
  />
}

view Door(alcove: Alcove) {
  <path class="door" transform={paths.moved_to(alcove.door())} d="M-26 0v-66a26 26 0 0 1 52 0v66"/>
}

// The galleries are open ironwork, which lets light through.
view Gallery(floor: F64) {
  <path class="rail" d="M{hall_left} {floor - 28.0}H{hall_right}"/>
  <path class="balusters" d="M{hall_left} {floor - 14.0}H{hall_right}"/>
  <path class="grating" d="M{hall_left} {floor + 2.0}H{hall_right}"/>
}
