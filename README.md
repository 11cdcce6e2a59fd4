# Daylight for the Vault

A game in HTML and SVG. You tend the mirrors in a buried library with one shaft to the sky, and have a week of three-minute days to get 36 books finished, as soon as you can. The sun moves, clouds pass, the glass slips, and readers walk through your beams. Each dusk brings a tally, and a long exposure of where the light fell, which you can save.

    stet run --watch    # serves it at http://127.0.0.1:8080
    stet prove
    stet test           # needs Chromium

It's written in Stet, and needs Node 22.15 or later. Stet's pages are experimental, and this one has been tried only in Chromium.

## Playing

- **Aim** by dragging a reflected beam, or its brass ring, onto a reader's globe. The number on the globe is how many candles they need.
- **Split** a beam by dragging a pane into it from the rack. Spare light doesn't make anyone read faster.
- **Move** a mirror or a pane by dragging it. Drag it below the floor to put it away.
- **By keyboard,** 1 to 9 pick a glass, the arrows move it, A and D turn it, P pauses, and ? lists the rest.

The sun waits at dawn until you press Begin or P, or on Monday, until the first two readers are lit. A pause freezes the glass too, and hiding the tab pauses. Stone, globes and people stop light, but the iron galleries and the furniture don't. Readers never give up, though each keeps the next out of their alcove.

A globe shows its light even when nobody is seated, so you can aim ahead. With at least one whole candle on it, it glows pale blue and its alcove stays dark. Its card and caption say "Empty, lit by 60 candles", or "Will need 10, has 80 candles" while a reader is on the way. Candles are rounded down.

Where the picture is under 600 pixels wide, as on a phone, its text is set larger and the rack has no labels. A caption shrinks to the candles that a reader has and needs, as in "12/20", or to "60 candles" under an empty alcove. The cards keep the full words.

A vault's number seeds its alcoves, readers, clouds and slipping, so `/?vault=7` is the same for everyone. Anything but a number from 1 to 4294967295 opens vault 1.

The page asks before you start a day or a week over, or leave or reload in the middle of a day. While a question is open, the sun stands still, and no key runs the day or moves a glass. Any answer but yes leaves everything as it was, with a day that had begun paused.

## The week

**The list.** Each alcove has six readers in a fixed order, who need 10 to 40 candles and have 120 to 228 pages. No name or title comes twice. Each day, Monday to Friday, an alcove gets its first three unfinished readers, or as many as remain. Its card counts those who are left this week, and names the next who has yet to set out today.

**Mornings.** On Monday, two readers are seated at dawn, and another is due every eight seconds. From Tuesday, each alcove's first reader is seated at dawn, and the others set out as soon as the one ahead finishes. They return with the same book and need, and all that they'd read, even part of a page. The glass starts as on Monday, and the forecast replaces the tips.

**Clouds.** Tuesday has one cloudy hour, Wednesday two, Thursday three and Friday four. They're different whole hours between 8 am and 4 pm, and are marked on the day's bar. In one, the sun gives half its usual candles, rounded down.

**Closing time.** If anyone who's seated at 6 pm has 30 pages or fewer to go, dusk waits until they've all finished, and three seconds at the most. It waits for one who's in the dark too, since they still need their light to read, and the glass still slips and can be moved. The clock and the sun stay at 6:00 pm, and the ledger's advice names the reader, or counts them. Everyone else stops where they are: nobody sets out, walks or sits down, and the other seated readers' captions say "Stopped for the day". What's read at closing time counts for that day, and a book is finished at 6:00 pm, after the day's others. Pauses, the help and the questions work as usual.

**Dusk** comes at 6 pm or after closing time, or at once when all the day's readers have finished, which ranks "A second sun". Its tally, pages read, picture and percentages cover that day alone. The picture's light and the percentages stop at 6 pm, though its piles and caption count every book. Begun books are listed with their whole progress, even if nobody opened them that day.

**The week ends** with the 36th book, or at Friday's dusk, and its result then comes first and largest, above the day's tally. Each vault keeps its best day's tally, and its best week that has ended: more books win, and between two full weeks the earlier finish does, with all of closing time counted as 6:00 pm. "Start the week over" is offered at midweek dusks, and from Tuesday at dawn and in a pause. It keeps both bests.

**Saving.** The browser saves each vault's week at every dusk. Reloading, coming back or starting the day over gives the morning of the first day that hasn't reached dusk, or a new Monday if the week has ended or can't be read.

**Two tabs.** A day is kept only if the saved week still leads to the morning that it began from. So of two tabs that play the same day, the first to reach dusk counts. The other says that its day wasn't kept, and that day counts toward neither best. The button at dusk always goes on from the saved week, so if another tab has begun a new one, "Play again" becomes "On to Tuesday".

## Limits

- A day isn't saved until its dusk, and doesn't outlast a reload before then.
- A browser can't lock its storage, so if two tabs reach dusk within a few milliseconds, both may say that their day was kept. Only one is, and it's kept whole.
- If the browser's storage is full or refused, the page says so, and the week lasts only until its tab is closed or reloaded.
- Nothing is asked before you leave the dawn's glass, or an unsaved picture at dusk. "On to Tuesday" and "Play again" act at once.
- Closing time's three seconds are the game's own. A browser that draws under four frames a second slows them, as it does the rest of the day.
- Crowded glass may lose light, by the limits under "Only spent light vanishes".
- The vault's text is under 10 screen pixels in a picture that's under 360 wide. Between 600 and about 830, its smallest words are too.
- The ledger doesn't list finished titles by day. Each is announced for three seconds, shows when a mouse rests on the shelf, and is listed at dusk.

## The rules, and what's proved

The proofs hold for any arrangement of glass, for calls that return. Those about light cover `Day.legs`, the rays that the readers and the page use.

**A split beam never carries more light than it had.** It's proved that every ray is either the sun's, or starts where another struck glass: reflected with all of its light by a mirror, or reflected or let straight through with half of it by a pane. The six globes together get no more than the sun gives at that moment, which in a cloudy hour is half, rounded down. No step of the day runs across a cloud's edge. Light is counted in whole hundredths of a candle, so rounding adds none.

**Clouds keep to their hours.** It's proved that Monday has none, that each later day has one more, and that they're different whole hours between 8 am and 4 pm. That the forecast, the bar and the picture show those hours is only tested.

**Only spent light vanishes.** A ray is dropped at a glass once it's under a fifth of a candle, or after 16 bounces, and going through a pane counts as one. It's proved that all the rest of the sun's light lands on something or leaves the picture. Nothing limits how much is dropped, and with all nine glasses in a heap it can be about half. Two glasses that overlap in one line act as if one were just in front of the other, which is only tested.

**Any wall or body stops a ray.** It's proved that no ray goes past the distance at which it meets a wall, a globe, a reader, or any hung glass but the one that it starts on, and that it does meet whatever it's said to end on. Working out that distance and the angle of a bounce is floating-point geometry, which is only tested. So are the outlines of the walls, the bodies and the glass, and that no light leaks where a glass lies flush with something.

**The traced rays alone decide who can read.** It's proved that in each step of the day, a reader gains reading time just when they're seated and the rays on their own globe add up to what they need (and after 6 pm, they have 30 pages or fewer to go), and that nobody leaves their seat with a book unfinished. The light that's worked out for an alcove is proved to be that same sum whether or not anyone is there, and so is the rounding down to whole candles. It's proved that a globe counts as glowing just when it has a whole candle and nobody is seated. The captions' words are only tested. It's also proved that an alcove has one reader at a time, who is the one that its caption is about, and that the next sets out once they're due and those ahead have finished, and sits down nine seconds later, unless 6 pm has come first.

**Every mirror slips.** It's proved that each step of the day, closing time included, turns every hung mirror and pane at its own rate, and leaves those in the rack alone. That the rate is between 0.03 and 0.07 degrees a second is checked whenever a glass is made.

**Closing time is for the last 30 pages, and lasts three seconds at the most.** It's proved that from 6 pm the clock stands still, and nothing changes for anyone who isn't seated with 30 pages or fewer to go, so they don't read, set out or sit down. Any method that's added to `Day` has to prove the same. It's also proved that the day is over by three seconds after 6 pm, that the part of a frame which runs past 6 pm counts toward them, and that a reader on the last pages who's kept lit finishes before it's over. It's only tested that the page then shows dusk and saves the week, that the picture's light stops at 6 pm, what the ledger says, and that each book is announced once and listed after the day's others.

**Each finished book counts once.** It's proved that the tally holds each reader who has reached their last page exactly once, whether by day or at closing time, that nobody finishes again, and that no two readers in a week have the same book. It's also proved that nobody who has finished comes on a later morning, and that their book stays on the day that it was counted. The ledger's sums, and that no name comes twice, are only tested.

**Pages are never lost in the dark.** It's proved that no step of the day lowers anyone's page count, and any method that's added to `Day` has to prove the same. It's also proved that the pointer and each key's command can only move and turn glass, that pausing and going on leave the day as it was, and that glass can't be rearranged in a pause or at dusk. These last proofs rest on Stet's experimental model of a page, and are about functions in game.stet, hand.stet and keys.stet. That the buttons, events and tasks call the right ones is only tested, as is that the clock stops in a pause and while the help is open. Starting the day over, or going to another vault, drops what has been read since dawn.

**Nobody loses or gains a page overnight.** It's proved that dusk marks the place of each of the day's readers and moves no other bookmark, and that a morning brings each alcove's first three unfinished readers, with the same book and need and just what they'd read. That the day which is closed has that week's books, with no page lost, is checked at every dusk. Who is seated at dawn is only tested.

**A day is kept only from the saved morning.** It's proved that the rule for saving keeps a day just when the saved week leads to the morning that it began from, that otherwise it changes nothing, and that it leaves other vaults' weeks alone. It's also proved that a week comes back from its saved form as it was. Writing that form to the browser, reading it back, and what two real tabs do are only tested.

**The week ends when it should.** It's proved that a day is over just when all of its readers have finished, or it's 6 pm and either nobody is seated with 30 pages or fewer to go or the three seconds have run out. It's also proved that a week has an outcome just when it has 36 books or five days, and that a full week is timed by its last book. Which of two weeks is the better is only tested.

**No button throws away a day or a week until you've said yes.** It's proved, by the same model of a page, that a button starts the day over or opens another vault only after a yes, or after finding that it's dawn or dusk. A saved week is forgotten only after a yes. That covers buttons that are added later, if they go through `game.start_over`, `router.push` or `diary.forget`. It's also proved that the function that resumes the day does nothing while the page is waiting for an answer. It's only tested that a yes acts, that a no loses nothing, that the clock and the keys stop while a question is open, and that the browser asks at Back, Forward or a reload.

The rest is only tested: the sun's course, aiming, where the pointer and the keys put the glass, the tips, the seeding, the best days and weeks, the place and size of a week's result, the picture and percentages at dusk, the size and fit of the text at 390 by 800, 844 by 390 and 1366 by 800, and that the page draws what the rules work out. No test listens to the chime, or judges the color of a glow or the shape of a cloud.

## The code

In site/src, rules/ has the plain types and functions, with the claims. Start at daylight.stet, and then optics.stet, weeks.stet and diary.stet. game.stet holds the day and its clock, saved_weeks.stet and records.stet what the browser keeps, and hand.stet and keys.stet take the input. scene/ draws the day, and dusk/ its end.

The page uses Stet's look, icons, dialog, toasts, shortcuts and data_table. It leaves out tooltips, since everything that has to be read in play is written beside its globe, where it works by touch too. The week's five figures at dusk are a plain list, and not a data_table.
