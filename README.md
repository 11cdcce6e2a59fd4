# Daylight for the Vault

This is a game for the browser, drawn in HTML and SVG. You tend the mirrors in a buried library that has one shaft to the sky, and share its sunbeam among the readers. You have five three-minute days to get 36 books finished, and sooner is better. Meanwhile the sun moves, clouds pass, the glass slips, and readers walk through your beams.

## Light your first reader

You need Stet, and Node 22.15 or later. Run this in the project's folder:

    stet run --watch

1. Open http://127.0.0.1:8080. It's Monday's dawn, and Wim is waiting in the dark at the upper left.
2. Press 1 to pick the mirror, and Shift+A to swing its beam onto his globe. His card now says "Reading by 60 candles".
3. Press P to begin the day. About 23 seconds later, the page says "Wim finished A History of Moths."

With a mouse or a finger, follow the tips on the screen instead.

## What's proved, and what's only tested

However the glass is arranged, it's proved that splitting a beam never makes light, that a ray ends at the first thing that it meets, and that the rays alone decide who has enough light to read. It's also proved that no page is lost in the dark or overnight, that a day's tally counts each book once, and that no button throws away a day in progress or a saved week until you've said yes.

The proofs cover the rules, and not the screen. It's only tested that the buttons, keys and clock call the right rules, and that the page shows their answers in its picture, words and sums. The geometry, the layout and the browser's storage are only tested too. No test listens to the chime, or judges the color of a glow or the shape of a cloud.

The proofs don't rule out a crash or a hang. What they say of the pointer, keys, frames, pauses and questions rests on Stet's model of a page, which is experimental.

    stet prove
    stet test --scripts

Those two commands run the checks, and the second needs Chromium. **Below, a rule is proved only if it's in a list that says so.** The rest are only tested.

## The rules

### Controls

- **Aim** by dragging a reflected beam, or its brass ring, onto a reader's globe.
- **Split** a beam by dragging a pane into it from the rack.
- **Move** a mirror or a pane by dragging it. Drag it below the floor to put it away.
- **By keyboard,** 1 to 9 pick a glass, the arrows move it, A and D turn it, P pauses, and ? lists the rest.

The sun waits at dawn until you press Begin or P, or on Monday, until the first two readers are lit. It stands still in a pause and while the help is open. Hiding the tab pauses the day.

A vault's number decides its alcoves, readers, clouds and slipping, so `/?vault=7` is the same for everyone. Anything but a number from 1 to 4294967295 opens vault 1, and the buttons stop at those two ends.

### Light

These are proved:

- Every ray comes from the sun, or from a ray that struck glass. A mirror reflects all of the light, and a pane reflects half and lets half through. The six globes together never get more than the sun gives.
- A ray ends at the first wall, globe, reader or glass that it meets. Nothing else stops it, so it goes through the iron galleries and the furniture.
- A ray is dropped at a glass if it's under a fifth of a candle, or has already met glass 16 times. All other light lands on something or leaves the picture.
- Monday has no cloudy hour, and each later day has one more. They're different whole hours between 8 am and 4 pm. For all of such an hour, the sun gives half its usual candles, rounded down.
- While the day runs, closing time included, every hung glass slips at its own rate, and those in the rack don't. Glass can't be moved in a pause, at dusk or while a question is open.

The rate of slip is between 0.03 and 0.07 degrees a second, which is checked whenever a glass is made. The geometry that's only tested is the sun's course, the outlines of things, where a ray meets one, the angle of a bounce, and glass that overlaps or lies flush with something.

### Readers

Each alcove has six readers in a week, in a fixed order. They need 10 to 40 candles and have 120 to 228 pages, and no name comes twice. On Monday, two are seated at dawn, and another is due every eight seconds. From Tuesday, each alcove's first reader is seated at dawn, and the others are all due.

These are proved:

- Until 6 pm, a reader reads just when they're seated and the rays on their own globe add up to what they need. Spare light doesn't make anyone read faster.
- A globe's candles are that same sum, rounded down, whether or not anyone is there. With nobody seated, it glows just when it has a whole candle.
- An alcove has one reader at a time, and nobody leaves with a book unfinished. The next sets out once they're due and those ahead have finished, and sits down nine seconds later.
- Nobody's page count falls during a day, and no drag, key or pause changes it.
- No two readers in a week have the same book. A day's tally has each reader who reached their last page exactly once, closing time included.

### Closing time and dusk

Dusk waits for readers who are nearly done, and that wait is called closing time. These are proved:

- From 6 pm the clock stands still, and only those who are seated with 30 pages or fewer to go can read. They still need their light. Everyone else stops where they are, so nobody sets out, walks or sits down.
- A day ends just when all of its readers have finished, or at 6 pm once nobody is on those last pages or three seconds are up. So dusk waits even for a reader in the dark.
- Whoever may read on, and is kept lit from 6 pm, finishes before dusk.

At closing time the glass can still be moved, and pauses, the help and the questions work as usual. The ledger's advice names the reader who is waited for, or counts them, and the other seated readers' captions say "Stopped for the day". What's read then counts for that day. A book that's finished then is timed at 6:00 pm, and listed after the day's others.

Dusk brings a tally, and a picture of where the light fell, which you can save. The tally, pages read, picture and percentages cover that day alone. The picture's light and the percentages stop at 6 pm, though its piles and caption count every book. Begun books are listed with their whole progress, even if nobody opened them that day. A day on which everyone finishes ranks "A second sun".

### The week

These are proved:

- Dusk marks the place of each of the day's readers, and moves nobody else's. A finished book stays on the day that it was counted, and its reader doesn't come back.
- Each morning brings an alcove's first three unfinished readers, or as many as remain. They have the same book and need, and just what they'd read, even part of a page.
- A week ends just when its count reaches 36 books, or at Friday's dusk. A full week is timed by its last book.

That depends on the week being saved and found again, which is the next section. Adding up the week's books is only tested.

Every morning the glass starts as on Monday, and from Tuesday the forecast replaces the tips. When the week ends, its result comes first and largest, above the day's tally.

### Saving, and two tabs

The browser saves each vault's week at dusk, and at no other time. Reloading, coming back or starting the day over drops what has been read since dawn. It gives the morning of the first day that hasn't reached dusk, or a new Monday if the week has ended or can't be read.

These are proved:

- Dusk keeps a day just when it began from the week that's found saved for its vault, and otherwise leaves the saved weeks as they were.
- Keeping a day leaves other vaults' weeks alone, and a week loses nothing by being put in its saved form.

Finding the right week is only tested, as are writing it and reading it back.

So of two tabs that play the same day, the first to reach dusk counts. The other isn't interrupted, but says at once, across the sky, that its day won't be kept, and says so again at dusk.

A page at dawn always shows the saved week's morning, even if Back or Forward brought it up, or another tab changed the week. The glass stays as it was set out unless that vault's week has changed. The button at dusk goes on from the saved week too, so if another tab has begun a new one, "Play again" becomes "On to Tuesday".

### Bests

Each vault keeps its best day's tally, and its best week that has ended. More books win, and between two full weeks the earlier finish does. A day that wasn't kept counts toward neither.

A saved best that's out of range counts as none, until the next real result replaces it, and other bests stay. A week's finish has to be within the day. These are proved, whatever the browser holds:

- A best day has 0 to 18 books.
- A best week that fell short has 0 to 35.

### Questions

These are proved:

- In the middle of a day, a button starts it over or opens another vault only after a yes. "Start the week over" always needs one.
- The day can't be resumed while one of those questions is open.
- A yes throws away a week only if the one that's found saved is still the one that was asked about, and it leaves other vaults' weeks alone.

The browser also asks before Back, Forward, a reload or any other way of leaving in the middle of a day. The sun stands still for every question. Any answer but yes leaves everything as it was, with a day that had begun paused.

"Start the week over" is offered at midweek dusks, and from Tuesday at dawn and in a pause. It keeps both bests. Its question names the saved week as a reload would show it, as in "Thursday · 35 of 36 this week", even if this tab is behind. If that week changes before the yes, the question comes again with the new figures.

### What the page shows

The number on a globe is how many candles its reader needs. A globe that glows with nobody seated is pale blue, and its alcove stays dark, so you can aim ahead. Its card and caption say "Empty, lit by 60 candles", or "Will need 10, has 80 candles" while a reader is on the way.

An alcove's card counts the readers who are left this week, and names the next who has yet to set out today. Cloudy hours are marked on the day's bar. Each finished book is announced once, for three seconds and clear of Pause, two at a time with the rest waiting their turn.

The picture is never taller than the window. A finger on it moves glass and never scrolls or zooms, so there's always room beside or below it to swipe the page. The ledger stands beside it, unless the window is upright or under 560 pixels wide.

Where the picture is under 600 pixels wide, its text is set larger and the rack has no labels. A caption shrinks to the candles that a reader has and needs, as in "12/20", or to "60 candles" under an empty alcove. The cards keep the full words. The fit of the text is tested at 390 by 800, 844 by 390 and 1366 by 800.

## Limits

- Stet's pages are experimental, and this one has been tried only in Chromium.
- A browser can't lock its storage, so two dusks within a few milliseconds can lose one day, even in different vaults. Both tabs may say that their day was kept. Only one is, and it's kept whole.
- If the browser's storage is full or refused, the page says so, and the week lasts only until its tab is closed or reloaded.
- A damaged best that's within range is believed, even if it's a full week by Monday.
- Nothing is asked before you leave the dawn's glass, or an unsaved picture at dusk. "On to Tuesday" and "Play again" act at once.
- A browser that draws under four frames a second slows the day, including the three seconds of closing time.
- A day of under half a second may have no ray in its picture.
- Nothing limits how much light is dropped in crowded glass. A heap of all nine glasses can swallow the whole beam.
- There's nowhere to swipe if you pinch in from outside the picture until it fills the screen.
- The vault's text is under 10 screen pixels in a picture that's under 360 wide. Between 600 and about 830, its smallest words are too.
- The ledger doesn't list finished titles during the day. A title shows when a mouse rests on the shelf, and is listed at dusk.

## The code

The game is in site/src. Its rules/ folder has plain types and functions, with most of the claims. Start there with daylight.stet, which is one day, and then read optics.stet for the rays, weeks.stet for the week, and diary.stet and bests.stet for what's kept. The rest is the page:

| Files | Their job |
|-|-|
| app.stet | It lays out the page, and has the claims that cover every button. |
| game.stet | It holds the day that's being played. |
| clock.stet | It runs that day, frame by frame. |
| mornings.stet | It decides when a new morning replaces that day. |
| questions.stet | It asks before anything is thrown away. |
| vaults.stet | It reads the vault's number from the address, and guards the ways of leaving. |
| hand.stet, keys.stet | They take the pointer and the keys. |
| saved_weeks.stet, records.stet | They keep the weeks and the bests in the browser. |
| scene/, ledger.stet, notice.stet, news.stet | They show the day. |
| dusk/ | It saves the day's end, and shows it. |

A view's styles are in the .css file beside it, and site/style.css has what they all share. The tests are in the .tests files, and share their steps through helpers.tests and rules/keeper.tests. The scripts in test/ drive a real Chromium, for what the page tests' browser can't do.

Keep these in mind when you change it:

- A saved week relies on its vault being drawn the same way every time, so leave the draws in rules/draws.stet as they are. A test pins them.
- A method that's added to `Day` has to prove that it loses no page, and that after 6 pm it changes nothing for anyone who isn't on their last pages. Every dusk checks that the day has its week's books, with no page lost.
- A new button has to ask first if it goes through `game.load_morning`, `router.push` or `diary.forget`. The claims don't cover one that goes around them.

The page uses Stet's look, icons, dialog, toasts, shortcuts and data_table. It leaves out tooltips, since everything that has to be read in play is written beside its globe, where it works by touch too. The week's five figures at dusk are a plain list, and not a data_table.
