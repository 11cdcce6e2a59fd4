# Daylight for the Vault

A game in HTML and SVG. You tend the mirrors in a buried library with one shaft to the sky, and have a three-minute day to help eighteen readers finish their books. The sun moves, the glass slips, and readers walk through your beams. Dusk brings a tally, and a long exposure of where the light fell, which you can save.

    stet run --watch    # serves it at http://127.0.0.1:8080
    stet prove
    stet test           # needs Chromium

It's written in Stet, and needs Node 22.15 or later. Stet's pages are experimental, and this one has been tried only in Chromium.

## Playing

- **Aim** by dragging a reflected beam, or its brass ring, onto a reader's globe. The number on the globe is how many candles they need.
- **Split** a beam by dragging a pane into it from the rack. Spare light doesn't make anyone read faster.
- **Move** a mirror or a pane by dragging it. Drag it below the floor to put it away.
- **By keyboard,** 1 to 9 pick a glass, the arrows move it, A and D turn it, P pauses, and ? lists the rest.

The sun waits at dawn, until the first two readers are lit or you press Begin. A pause freezes the glass too, and hiding the tab pauses. Stone, globes and people stop light, but the iron galleries and the furniture don't. Readers never give up, though each keeps the next out of their alcove.

A vault's number seeds its alcoves, readers and slipping, so `/?vault=7` is the same for everyone. The browser keeps your best tally for each vault. It doesn't keep a day in progress, so a reload starts again from dawn.

## The rules, and what's proved

The proofs hold for any arrangement of glass, for calls that return.

**A split beam never carries more light than it had.** It's proved that the two parts of a split add up to the whole, that no ray is brighter than one that it came from, and that the six globes together get no more than the sun gives. Light is counted in whole hundredths of a candle, so rounding adds none. A ray is dropped at a glass after 16 bounces, or once it's under a fifth of a candle. So two glasses in exactly the same place swallow a beam, until they slip apart.

**The traced rays alone decide who can read.** It's proved that in each step of the day, a reader gains reading time just when they're seated and the rays on their own globe add up to what they need.

**Any wall or body stops a ray.** It's proved that no ray goes past the distance at which it meets a wall, a globe or a reader, that it does meet whatever it's said to end on, and that every ray but the sun's starts where another struck glass. Working out that distance and the angle of a bounce is floating-point geometry, which is only tested. So are the outlines of the walls and the bodies.

**Each finished book counts once.** It's proved that the tally holds each reader who has reached their last page exactly once, and that nobody finishes again. That no two readers have the same book is only tested.

**Pages are never lost in the dark.** It's proved that no step of the day lowers anyone's page count.

The rest is only tested: aiming, the pointer and the keys, the tips, the seeding, the best tallies, the picture and percentages at dusk, and that the page draws what the rules work out. No test listens to the chime.

## The code

In site/src, rules/ has the plain types and functions, with the claims. Start at daylight.stet, and then optics.stet. game.stet holds the day and its clock, and hand.stet and keys.stet take the input. scene/ draws the day, and dusk/ its end.

The page uses Stet's look, icons, dialog, toasts, shortcuts and data_table. It leaves out tooltips, since everything that has to be read in play is written beside its globe, where it works by touch too.
