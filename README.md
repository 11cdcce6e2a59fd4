# Daylight for the Vault

A game in HTML and SVG. You tend the mirrors in a buried library with one shaft to the sky, and have a week of three-minute days to get 36 books finished, as soon as you can. The sun moves, clouds pass, the glass slips, and readers walk through your beams. Each dusk brings a tally, and a long exposure of where the light fell, which you can save.

    stet run --watch    # serves it at http://127.0.0.1:8080
    stet prove
    stet test --scripts # needs Chromium

It's written in Stet, and needs Node 22.15 or later. Stet's pages are experimental, and this one has been tried only in Chromium.

## Playing

- **Aim** by dragging a reflected beam, or its brass ring, onto a reader's globe. The number on the globe is how many candles they need.
- **Split** a beam by dragging a pane into it from the rack. Spare light doesn't make anyone read faster.
- **Move** a mirror or a pane by dragging it. Drag it below the floor to put it away.
- **By keyboard,** 1 to 9 pick a glass, the arrows move it, A and D turn it, P pauses, and ? lists the rest.

The sun waits at dawn until you press Begin or P, or on Monday, until the first two readers are lit. A pause freezes the glass too, and hiding the tab pauses. Stone, globes and people stop light, but the iron galleries and the furniture don't. Readers never give up, though each keeps the next out of their alcove.

A globe shows its light even when nobody is seated, so you can aim ahead. With at least one whole candle on it, it glows pale blue and its alcove stays dark. Its card and caption say "Empty, lit by 60 candles", or "Will need 10, has 80 candles" while a reader is on the way. Candles are rounded down.

The picture is never taller than the window. A finger on it moves glass and never scrolls, so there's always room beside or below it to swipe the page. The ledger stands beside it, unless the window is upright or under 560 pixels wide.

Where the picture is under 600 pixels wide, as on a phone, its text is set larger and the rack has no labels. A caption shrinks to the candles that a reader has and needs, as in "12/20", or to "60 candles" under an empty alcove. The cards keep the full words.

A vault's number seeds its alcoves, readers, clouds and slipping, so `/?vault=7` is the same for everyone. Anything but a number from 1 to 4294967295 opens vault 1, and the buttons stop at those two ends.

The page asks before you start a day or a week over, or leave or reload in the middle of a day. While a question is open, the sun stands still, and no key runs the day or moves a glass. Any answer but yes leaves everything as it was, with a day that had begun paused. That goes for the browser's questions at Back, Forward and a reload too.

## The week

**The list.** Each alcove has six readers in a fixed order, who need 10 to 40 candles and have 120 to 228 pages. No name or title comes twice. Each day, Monday to Friday, an alcove gets its first three unfinished readers, or as many as remain. Its card counts those who are left this week, and names the next who has yet to set out today.

**Mornings.** On Monday, two readers are seated at dawn, and another is due every eight seconds. From Tuesday, each alcove's first reader is seated at dawn, and the others set out as soon as the one ahead finishes. They return with the same book and need, and all that they'd read, even part of a page. The glass starts as on Monday, and the forecast replaces the tips.

**Clouds.** Tuesday has one cloudy hour, Wednesday two, Thursday three and Friday four. They're different whole hours between 8 am and 4 pm, and are marked on the day's bar. In one, the sun gives half its usual candles, rounded down.

**Closing time.** If anyone who's seated at 6 pm has 30 pages or fewer to go, dusk waits until they've all finished, and three seconds at the most. It waits for one who's in the dark too, since they still need their light to read, and the glass still slips and can be moved. The clock and the sun stay at 6:00 pm, and the ledger's advice names the reader, or counts them. Everyone else stops where they are: nobody sets out, walks or sits down, and the other seated readers' captions say "Stopped for the day". What's read at closing time counts for that day, and a book is finished at 6:00 pm, after the day's others. Pauses, the help and the questions work as usual.

**Dusk** comes at 6 pm or after closing time, or at once when all the day's readers have finished, which ranks "A second sun". Its tally, pages read, picture and percentages cover that day alone. The picture's light and the percentages stop at 6 pm, though its piles and caption count every book. Begun books are listed with their whole progress, even if nobody opened them that day.

**The week ends** with the 36th book, or at Friday's dusk, and its result then comes first and largest, above the day's tally. Each vault keeps its best day's tally, and its best week that has ended: more books win, and between two full weeks the earlier finish does, with all of closing time counted as 6:00 pm. A saved best counts as none if it's a day outside 0 to 18 books, a short week outside 0 to 35, or a finish outside the day. The next real result replaces it, and other bests stay. "Start the week over" is offered at midweek dusks, and from Tuesday at dawn and in a pause. It keeps both bests. Its question names the saved week as a reload would show it, as in "Thursday · 35 of 36 this week", even if this tab is behind. If that week changes while the question is open, a yes throws nothing away, and the question comes again with the new figures.

**Saving.** The browser saves each vault's week at every dusk. Reloading, coming back or starting the day over gives the morning of the first day that hasn't reached dusk, or a new Monday if the week has ended or can't be read.

**Two tabs, and Back.** A page at dawn always shows the saved week's morning, even if Back or Forward brought it up, or another tab changed the week. The glass stays as it was set out unless that vault's week has changed. A day is kept only if the saved week still leads to the morning that it began from, so of two tabs that play the same day, the first to reach dusk counts. The other isn't interrupted, but says at once, across the sky, that its day won't be kept. It says so at dusk too, and that day counts toward neither best. The button at dusk always goes on from the saved week, so if another tab has begun a new one, "Play again" becomes "On to Tuesday".

## Limits

- A day isn't saved until its dusk, and doesn't outlast a reload before then.
- A browser can't lock its storage, so two dusks within a few milliseconds can lose one day, even in different vaults. Both tabs may say that their day was kept. Only one is, and it's kept whole.
- A day of under half a second may have no ray in its picture.
- If the browser's storage is full or refused, the page says so, and the week lasts only until its tab is closed or reloaded.
- A damaged best that's within the ranges above is believed, even if it's a full week by Monday.
- Nothing is asked before you leave the dawn's glass, or an unsaved picture at dusk. "On to Tuesday" and "Play again" act at once.
- Closing time's three seconds are the game's own. A browser that draws under four frames a second slows them, as it does the rest of the day.
- A finger on the picture never scrolls or zooms, so there's nowhere to swipe if you pinch in from outside it until it fills the screen.
- Crowded glass may lose light, by the limits under "Only spent light vanishes".
- The vault's text is under 10 screen pixels in a picture that's under 360 wide. Between 600 and about 830, its smallest words are too.
- The ledger doesn't list finished titles by day. Each is announced for three seconds, two at a time with the rest waiting their turn. A title also shows when a mouse rests on the shelf, and is listed at dusk.

## The rules, and what's proved

The proofs hold however the glass is arranged. They share three gaps:

- They cover the rules, and not the screen. It's only tested that the buttons, keys and clock call the right rules, and that the page shows their answers, in its picture, words and sums.
- What they say of the pointer, keys, frames, pauses and questions rests on Stet's model of a page, which is experimental.
- They don't rule out a crash or a hang.

### Light

**A split beam never carries more light than it had.** It's proved that every ray comes from the sun, or from a ray that struck glass. A mirror reflects all of the light, and a pane reflects half and lets half through. The six globes together never get more than the sun gives.

**Clouds keep to their hours.** It's proved that Monday has no cloudy hour, that each later day has one more, and that they're different whole hours between 8 am and 4 pm. For the whole of such an hour the sun gives half, rounded down.

**Only spent light vanishes.** A ray is dropped at a glass if it's under a fifth of a candle, or has already met glass 16 times. It's proved that all other light lands on something or leaves the picture. Nothing limits how much is dropped, and a heap of all nine glasses can swallow the whole beam.

**Any wall or body stops a ray.** It's proved that a ray ends at the first wall, globe, reader or glass that it meets. The geometry is only tested: the outlines of those things, where a ray meets one, the angle of a bounce, and glass that overlaps or lies flush with something.

**Every mirror slips.** It's proved that while the day runs, closing time included, every hung mirror and pane turns at its own rate, and those in the rack don't. That the rate is between 0.03 and 0.07 degrees a second is checked whenever a glass is made.

### Reading

**The traced rays alone decide who can read.** It's proved that until 6 pm, a reader reads just when they're seated and the rays on their own globe add up to what they need. A globe's candles are that same sum, rounded down, whether or not anyone is there. With nobody seated, it glows just when it has a whole candle.

**Readers take turns.** It's proved that an alcove has one reader at a time, and that nobody leaves with a book unfinished. The next sets out once they're due and those ahead have finished, and sits down nine seconds later, unless 6 pm comes first.

**Pages are never lost in the dark.** It's proved that nobody's page count falls during a day, and that no drag or key changes it. Pausing leaves the day as it was, and glass can't be moved in a pause or at dusk. That the clock stops in a pause, and while the help is open, is only tested. Starting the day over, reloading or going to another vault does drop what has been read since dawn.

**Each finished book counts once.** It's proved that a day's tally has each reader who reached their last page exactly once, closing time included, and that no two readers in a week have the same book. Nobody who has finished comes back, and their book stays on the day that it was counted. Adding up the week's books is only tested.

**Closing time is for the last 30 pages, and lasts three seconds at the most.** It's proved that from 6 pm the clock stands still, and only those who are seated with 30 pages or fewer to go can read. Nobody sets out or sits down. Whoever may read on, and is kept lit from 6 pm, finishes before dusk. The three seconds are the game's own, so a very slow browser stretches them.

### Days and weeks

**A day and a week end when they should.** It's proved that a day ends just when all of its readers have finished, or at 6 pm once there's nobody to wait for or the three seconds are up. A week ends just when its count reaches 36 books or five days, and a full week is timed by its last book.

**Nobody loses or gains a page overnight.** It's proved that dusk marks the place of each of the day's readers, and moves nobody else's. The next morning brings each alcove's first three unfinished readers, with the same book and need, and just what they'd read. This depends on the week being saved and found again, which is the next rule.

**A day is kept only if it began from the saved morning.** It's proved that dusk saves a day just when it began from the week that's found for its vault, and otherwise saves nothing. Other vaults' weeks are left alone, and a week loses nothing by being put in its saved form. Finding the right week to go on from is only tested. So are writing to the browser, reading it back, what two real tabs do, that a dawn follows the saved week, and that a day which can't be kept says so.

**No button throws away a day or a week until you've said yes.** It's proved that in the middle of a day, a button starts it over or opens another vault only after a yes, and that "Start the week over" always needs one. The day can't be resumed while that question is open. A yes throws away a week only if the one that's found saved is still the one that was asked about, and leaves other vaults' alone. It's only tested that the question's words name that week, that a yes acts, that a no loses nothing, that the clock and the keys stop for the question, and that the browser asks at Back, Forward or a reload, and staying pauses.

**A best is in range.** It's proved that a best day has 0 to 18 books, and a best week that fell short has 0 to 35, whatever the browser holds. A finish outside the day is refused as it's read. It's only tested that real bests are believed, and damaged ones replaced.

### The rest

These are only tested:

- The sun's course, aiming, where the pointer and the keys put the glass, and the tips.
- What a vault's number gives, that no name comes twice, and who is seated at dawn.
- The best days and weeks, and which of two weeks is the better.
- That each book is announced once, for three seconds and clear of Pause, and the order in which books are listed.
- The picture and percentages at dusk, and that their light stops at 6 pm.
- That the picture fits the window, and that a small phone can be played by finger.
- The place and size of a week's result, and the fit of the text at 390 by 800, 844 by 390 and 1366 by 800.

No test listens to the chime, or judges the color of a glow or the shape of a cloud.

## The code

In site/src, rules/ has the plain types and functions, with the claims. Start at daylight.stet, and then optics.stet, weeks.stet and diary.stet. game.stet holds the day and its clock, news.stet the announcements, saved_weeks.stet and records.stet what the browser keeps, and hand.stet and keys.stet take the input. scene/ draws the day, and dusk/ its end. The scripts in test/ drive a real Chromium, for what the page tests' browser can't do.

A method that's added to `Day` has to prove that it loses no page, and that after 6 pm it changes nothing for anyone who isn't on their last pages. A new button has to ask first if it goes through `game.start_over`, `router.push` or `diary.forget`, but the claims don't cover one that goes around them. Every dusk checks that the day has its week's books, with no page lost.

The page uses Stet's look, icons, dialog, toasts, shortcuts and data_table. It leaves out tooltips, since everything that has to be read in play is written beside its globe, where it works by touch too. The week's five figures at dusk are a plain list, and not a data_table.
