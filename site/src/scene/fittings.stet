// The mirrors and panes, and the rack that holds the spare ones.
import ../rules/glassware { Glass, half_length, rack_y }
import ./paths

pub view Rack(glasses: List<Glass>) {
  <rect class="rack" x="232" y={rack_y - 26.0} width="536" height="64" rx="10"/>
  for glass in glasses {
    <circle class="slot" r="21" transform={paths.moved_to(glass.slot())}/>
  }
  <text class="caption" x="355" y={rack_y + 34.0}>"Mirrors turn the beam"</text>
  <text class="caption" x="616" y={rack_y + 34.0}>"Panes split it in two"</text>
}

pub view Piece(glass: Glass) {
  <g
    class="glass {glass.silvering.name}"
    class.hung={glass.is_hung()}
    transform={paths.moved_to(glass.center())}
  >
    <g
      class="blade"
      transform="rotate({glass.angle.to_fixed(2)}) scale({if glass.is_hung() { 1.0 } else { 0.5 }})"
    >
      <path class="bracket" d="M-17 0a17 17 0 0 1 34 0a17 17 0 0 1-34 0"/>
      <rect class="face" x={-half_length} y="-4" width={2.0 * half_length} height="8" rx="2"/>
      <path class="silver" d="M{-half_length} 0H{half_length}"/>
      <path class="caps" d="M{-half_length}-4v8M{half_length}-4v8"/>
      <circle class="pivot" r="6"/>
    </g>
  </g>
}
