// The picture of where the light fell. Its colors are attributes, so that it can be saved as it is.
import browser
import ../rules/daylight { Day }
import ../rules/exposures { Streak }
import ../rules/masonry { Alcove }
import ../rules/reading { Reader }
import ../rules/sun { Time }
import ../scene/beams { brightness }
import ../scene/paths
import ../scene/sky { sun_position }

pub fn save(file_name: Str) {
  picture = document.query_selector("#print") else return
  Files.download(
    File([XMLSerializer().serialize_to_string(picture)], file_name, type: "image/svg+xml")
  )
}

// The color of the light every three hours, from a blue dawn, through a gold noon, to a rose dusk.
const tints = [(80, 130, 255), (110, 215, 235), (255, 205, 90), (255, 120, 60), (235, 70, 150)]

fn tint_at(time: Time) -> (Int, Int, Int) {
  span = 3 * sun.hour
  index = min(time / span, tints.size - 2)
  (from, to, along) = (tints[index], tints[index + 1], time - index * span)
  (
    from.0 + (to.0 - from.0) * along / span,
    from.1 + (to.1 - from.1) * along / span,
    from.2 + (to.2 - from.2) * along / span,
  )
}

pub view Print(day: Day, streaks: List<Streak>, caption: Str) {
  <svg
    id="print"
    viewBox={paths.view_box}
    role="img"
    aria-label="Where the light fell"
    font-family="Palatino, Georgia, serif"
    text-anchor="middle"
  >
    <rect width={masonry.width} height={masonry.height} fill="#191428"/>
    <path d={paths.through(day.vault.hollow())} fill="#07060d" stroke="#4d4468" stroke-width="2"/>
    <path d={paths.around(day.vault.pier())} fill="#191428" stroke="#4d4468" stroke-width="2"/>
    <Hours/>
    for hour in 0..12 {
      <g class="exposure" style.mix-blend-mode="screen" style.animation-delay="{hour * 180}ms">
        for i, streak in streaks if streak.time / sun.hour == hour key i {
          <Trace streak={streak}/>
        }
      </g>
    }
    for alcove in day.vault.alcoves {
      <Harvest
        alcove={alcove}
        readers={day.tally().filter(reader => reader.ticket.alcove.id == alcove.id)}
      />
    }
    <text x={masonry.middle} y="779" font-size="24" font-style="italic" fill="#f4ecdc">
      {caption}
    </text>
  </svg>
}

view Trace(streak: Streak) {
  (red, green, blue) = tint_at(streak.time)
  strength = brightness(streak.light)

  <path
    class="streak"
    d={paths.through([streak.from, streak.to])}
    stroke="rgb({red} {green} {blue})"
    stroke-opacity={(0.45 * strength).to_fixed(2)}
  />
  if streak.has_landed {
    <circle
      r="6"
      transform={paths.moved_to(streak.to)}
      fill="rgb({red} {green} {blue})"
      fill-opacity={(0.25 * strength).to_fixed(2)}
    />
  }
}

// The sun at each hour is the key to the colors.
view Hours() {
  for hour in 0..=12 {
    time = hour * sun.hour
    (red, green, blue) = tint_at(time)
    <g transform={paths.moved_to(sun_position(time))} fill="rgb({red} {green} {blue})">
      <circle r="7"/>
      if hour % 3 == 0 { <text y="28" font-size="16">{sun.clock(time)}</text> }
    </g>
  }
}

// An alcove's globe, and a pile of the books that were finished by it.
view Harvest(alcove: Alcove, readers: List<Reader>) {
  <g class="harvest">
    <circle
      r={masonry.globe_radius}
      transform={paths.moved_to(alcove.globe())}
      fill={if readers.is_empty() { "#191428" } else { "#fff3c9" }}
      stroke="#4d4468"
      stroke-width="2"
    />
    for i, reader in readers key i {
      <g
        class="book"
        transform={paths.moved_to(alcove.spot(132.0 + F64(i % 2 * 6), 16.0 * F64(i + 1)))}
      >
        <rect x="-28" width="56" height="14" rx="2" fill="hsl({reader.ticket.hue} 45% 52%)"/>
        <path d="M-18 0v14M18 0v14" stroke="#ffe9b0" stroke-width="2"/>
      </g>
    }
  </g>
}
