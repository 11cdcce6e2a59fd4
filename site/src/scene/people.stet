// The readers. Their heads and robes are drawn from the outline that stops the light.
import ../rules/geometry { Vector }
import ../rules/reading { Reader, head, head_radius, robe }
import ../rules/sun { Time }
import ./paths

pub view Person(reader: Reader, time: Time) {
  alcove = reader.ticket.alcove

  if reader.walker(time) is some(walker) {
    <g class="walker" transform={placed(walker.feet, walker.facing)}>
      stride = 8.0 * (walker.feet.x / 9.0).sin()
      <path class="shoes" d="M{stride - 3.0}-1h9M{-stride - 3.0}-1h9"/>
      <Figure reader={reader} hem={-3.0}/>
      <rect
        class="carried"
        class.finished={reader.has_finished()}
        x="-1"
        y="-44"
        width="12"
        height="16"
        rx="1.5"
      />
      <path class="sleeve" stroke="hsl({reader.ticket.hue} 40% 38%)" d="M-2-50l-3 16l9 3"/>
    </g>
  } else if reader.visit == :seated {
    <g class="sitter" transform={placed(alcove.seat() + reading.sitting_drop, -alcove.inward())}>
      <path class="lap" stroke="hsl({reader.ticket.hue} 42% 46%)" d="M-4-32h20v14"/>
      <Figure reader={reader} hem={-24.0}/>
      <path class="sleeve" stroke="hsl({reader.ticket.hue} 40% 38%)" d="M0-50l8 9l14-6"/>
    </g>
  }
}

fn placed(feet: Vector, facing: F64) -> Text { "{paths.moved_to(feet)} scale({facing} 1)" }

// A hooded figure that faces right, with a robe that ends at `hem`.
view Figure(reader: Reader, hem: F64) {
  <path
    fill="hsl({reader.ticket.hue} 45% 54%)"
    d={paths.around(robe.map(corner => Vector { ..corner, y: min(corner.y, hem) }))}
  />
  <g transform={paths.moved_to(head)}>
    <circle r={head_radius} fill="hsl({reader.ticket.hue} 45% 62%)"/>
    <circle cx="3.5" cy="1" r="7.2" fill="hsl(26 48% {40 + reader.ticket.hue % 7 * 7}%)"/>
    <circle cx="6.5" r="1.2" fill="#1a1220"/>
  </g>
}
