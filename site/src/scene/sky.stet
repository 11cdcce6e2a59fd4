// The world above ground: the sun, the hills, and the lens that bends the sun into the shaft.
import ../rules/geometry { Vector, point }
import ../rules/masonry { ground, middle, width }
import ../rules/sun { Time }
import ./paths

pub fn sun_position(time: Time) -> Vector {
  point(210.0 + 580.0 * sun.progress(time), 66.0 - 42.0 * sun.altitude(time))
}

pub view Sky(time: Time, is_cloudy: Bool) {
  live altitude = sun.altitude(time)
  live sun_at = sun_position(time)

  <defs>
    <linearGradient id="twilight" x2="0" y2="1">
      <stop offset="0" stop-color="#433a78"/>
      <stop offset="0.55" stop-color="#d0738a"/>
      <stop offset="1" stop-color="#ffc083"/>
    </linearGradient>
    <linearGradient id="noon" x2="0" y2="1">
      <stop offset="0" stop-color="#5aa5dc"/>
      <stop offset="1" stop-color="#d5ecf0"/>
    </linearGradient>
  </defs>
  <rect fill="url(#twilight)" width={width} height={ground}/>
  <rect fill="url(#noon)" opacity={@altitude.to_fixed(2)} width={width} height={ground}/>
  if is_cloudy {
    <rect fill="#4b5068" opacity="0.55" width={width} height={ground}/>
  }
  <g class="sun" transform={paths.moved_to(@sun_at)}>
    <circle r="34" fill="url(#glow)"/>
    <circle r="14" fill="#fff8dc"/>
  </g>
  <path fill="#4a3f6b" opacity="0.5" d="M0 96V70q90-26 190 4t220 12t230-4t190-16t170 6V96z"/>
  <path
    stroke="#fff3c4"
    stroke-width="24"
    stroke-linecap="round"
    opacity={if is_cloudy { 0.1 } else { 0.25 }}
    d={paths.through([@sun_at, point(middle, ground - 13.0)])}
  />
  if is_cloudy {
    <path
      class="cloud"
      fill="#aeb4c8"
      stroke="#dfe3ee"
      stroke-width="2"
      transform={paths.moved_to(@sun_at)}
      d="M-48 24a15 15 0 0 1-1-30a19 19 0 0 1 26-9a30 22 0 0 1 49 3a17 17 0 0 1 26 10a13 13 0 0 1-2 26z"
    />
  }
  <g fill="#1e2630">
    <path d="M0 99V90q120-8 240-1t234 1v9zM526 99v-9q120 5 240-1t234 1v9z"/>
    <Tree x={128.0} scale={1.0}/>
    <Tree x={868.0} scale={0.75}/>
  </g>
  <path
    fill="#fff6d6"
    fill-opacity="0.75"
    stroke="#8a6a2f"
    stroke-width="2.5"
    transform={paths.moved_to(point(middle, ground))}
    d="M-28 0a28 28 0 0 1 56 0zM0-28q-14 8-14 28M0-28q14 8 14 28"
  />
}

view Tree(x: F64, scale: F64) {
  <g transform="translate({x} {ground}) scale({scale})">
    <path d="M-6 0l3-36h6l3 36z"/>
    <circle cy="-54" r="21"/>
    <circle cx="-20" cy="-41" r="15"/>
    <circle cx="21" cy="-42" r="16"/>
  </g>
}
