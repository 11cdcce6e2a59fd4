// An alcove's furniture. Its globe catches the beam and spreads it over the book.
import ../rules/desks { Desk }
import ../rules/masonry { globe_radius }
import ./paths

// How near the globe is to having enough light, from 0 to 100.
fn percent_lit(desk: Desk) -> Int {
  reader = desk.reader else return 0
  min(100 * desk.candles() / reader.ticket.candles, 100)
}

pub view Nook(desk: Desk) {
  alcove = desk.alcove

  <g class="nook is-{desk.status().name}">
    <path class="shade" d={paths.around(alcove.recess())}/>
    <path class="lamplight" fill="url(#lamplight)" d={paths.around(alcove.recess())}/>
    <g transform="{paths.moved_to(alcove.seat())} scale({-alcove.inward()} 1)">
      <path class="wood" d="M-17-46V-2M-17-11H9V-2M38-30V-3M28-3h20M22-29l34-9"/>
      <path class="stand" d="M82-28V-3M71-3h22M67-31q15 9 30 0"/>
      if desk.status() is :dark | :dim | :reading | :stopped {
        <g transform="translate(38 -36) rotate(-15)">
          <path class="pages" d="M0 0h-17v-5q9-5 17 1q8-6 17-1v5z"/>
          <path class="leaf" d="M0-2q8-7 16-3"/>
        </g>
      }
    </g>
  </g>
}

pub view Globe(desk: Desk) {
  <g
    class="globe is-{desk.status().name}"
    class.glowing={desk.is_glowing()}
    transform={paths.moved_to(desk.alcove.globe())}
  >
    <circle class="shine" r="62" fill="url(#glow)"/>
    if desk.is_glowing() { <circle class="aura" r="36" fill="url(#aura)"/> }
    <circle class="bulb" r={globe_radius}/>
    <path class="glint" d="M-16-7a17 17 0 0 1 9-9"/>
    if desk.reader is some(reader) {
      <circle
        class="gauge"
        r={globe_radius - 1.0}
        pathLength="100"
        stroke-dasharray="{percent_lit(desk)} 100"
        transform="rotate(-90)"
      />
      <text class="need" dy="0.35em">"{reader.ticket.candles}"</text>
    }
  </g>
}

pub view Plaque(desk: Desk) {
  <g
    class="plaque is-{desk.status().name}"
    class.glowing={desk.is_glowing()}
    transform={paths.moved_to(desk.alcove.spot(90.0, 0.0))}
  >
    if desk.reader is some(reader) {
      <path class="unread" d="M-76 16H76"/>
      <path
        class="read"
        d="M-76 16H76"
        pathLength={reader.ticket.book.pages}
        stroke-dasharray="{reader.pages_read()} {reader.ticket.book.pages}"
      />
    }
    <text class="words" y="41">{desk.caption()}</text>
    <text class="figures" y="48">{desk.figures()}</text>
  </g>
}
