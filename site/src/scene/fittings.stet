// The mirrors and panes, and the rack that holds the spare ones.
import ../rules/geometry { Vector }
import ../rules/glassware { Glass, half_length, rack_y }
import ./paths

pub view Rack(glasses: List<Glass>) {
  <rect class="rack" x="232" y={rack_y - 26.0} width="536" height="64" rx="10"/>
  for glass in glasses {
    <circle class="slot" r="21" transform={paths.moved_to(glass.slot())}/>
  }
  <text class="caption" x="355" y={rack_y + 34.0}>"Mirrors turn the beam"</text>
  <text class="caption" x="616" y={rack_y + 34.0}>"Panes split it in two"</text>
}

pub view Piece(glass: Glass, is_active: Bool) {
  <g
    class="glass {glass.silvering.name}"
    class.hung={glass.is_hung()}
    class.active={is_active}
    transform={paths.moved_to(glass.center())}
  >
    <g
      class="blade"
      transform="rotate({glass.angle.to_fixed(2)}) scale({if glass.is_hung() { 1.0 } else { 0.5 }})"
    >
      <circle class="halo" r={half_length + 6.0}/>
      <path class="bracket" d="M-17 0a17 17 0 0 1 34 0a17 17 0 0 1-34 0"/>
      <rect class="face" x={-half_length} y="-4" width={2.0 * half_length} height="8" rx="2"/>
      <path class="silver" d="M{-half_length} 0H{half_length}"/>
      <path class="caps" d="M{-half_length}-4v8M{half_length}-4v8"/>
      <circle class="pivot" r="6"/>
    </g>
  </g>
}

// A chalk cross shows where a glass was last aimed, and so how far its beam has slipped.
pub view Mark(glass: Glass) {
  if glass.mark is some(mark) {
    <path class="mark" transform={paths.moved_to(mark)} d="M-5-5L5 5M5-5L-5 5"/>
  }
}

// The ring by which a glass is aimed.
pub view Handle(glass: Glass, spot: Vector, is_active: Bool) {
  <g class="handle" class.active={is_active}>
    <path class="stalk" d={paths.through([glass.center(), spot])}/>
    <circle r="10" transform={paths.moved_to(spot)}/>
  </g>
}
