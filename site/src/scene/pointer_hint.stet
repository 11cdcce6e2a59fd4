// Acts out a drag, for someone who hasn't played before.
import ../rules/geometry { Vector }
import ./paths

pub view PointerHint(from: Vector, to: Vector) {
  <g class="hint" aria-hidden="true">
    <path class="trail" d={paths.through([from, to])}/>
    <circle class="goal" r="33" transform={paths.moved_to(to)}/>
    // The fingertip is one round dash, which slides along the line.
    <path class="fingertip" pathLength="100" d={paths.through([from, to])}/>
  </g>
}
