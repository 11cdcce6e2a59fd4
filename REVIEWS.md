# Reviews

## 2027-01-08, of 9d93418

I found two bugs, both with the browser's Back button, and none in the rules of light, reading or the week.

**What I tried,** all in Chromium, and mostly with the frames stepped by a script:

- Whole weeks in vaults 1, 7 and 4294967295, played by dragging, with a reload on every other night. At each frame, the cards' candles came to no more than the sun's, pages turned only for lit readers, and none was lost or gained, even overnight. Each book was announced and counted once. A closing time with its reader in the dark lasted three seconds.
- A winning week's result at seven sizes, from 667 by 331 to 1366 by 800. It was on the first screen at each.
- Three tabs, a week started over during another tab's day, storage that's full or refused, and saving the picture twice and opening it.
- Odd vault numbers, keys behind the help, a second finger, and all nine glasses in a heap, which still drew about 60 frames a second.

### Bugs

**1. Back can bring up a morning that has already been played, and the day that's played from it is thrown away.**

- *Input.* In a new browser with one tab, open `/`. Then go to `/?vault=1` by the address bar, as with a shared link. Press 1, X and P, and wait for Monday's dusk. Press Back. Drag the beam onto Wim's globe, press Begin, and play to dusk.
- *Right answer.* Back gives Tuesday's dawn. README.md says that "coming back" gives "the morning of the first day that hasn't reached dusk".
- *What it did.* Back gave Monday's dawn, with no warning. Three minutes later, dusk had "1 of 18 books finished" and "This day wasn't kept, because another tab had already played it or started the week over", though there was no other tab. After a reload it was "Tuesday · 0 of 36 this week" and "Best: 0 books". I saw this on the real clock too.

**2. Declining to leave at Back or a reload doesn't pause the day.** This one is minor.

- *Input.* Open `/`, and press "Next vault" and then "Previous vault". Drag the beam onto Wim's globe, and press Begin. Press Back, and cancel "Leave before dusk?". Or reload, and cancel the browser's question.
- *Right answer.* The day is paused, as it is after "Next vault" and "Stay". README.md says of the questions before you "leave or reload" that "any answer but yes leaves everything as it was, with a day that had begun paused".
- *What it did.* The day ran on as soon as the question closed, and the button still said "Pause". After Back, the next four seconds took the clock from 6:10 to 6:30 am, and Wim from 36 pages to 76. A reload did the same.

### For the owner to decide

README.md allows each of these, but they could hurt a player.

- **A second tab lets you play a day that can't count.** Open vault 1 in two tabs, and finish Monday in one. The other still offers Monday, and says only at its dusk that the day wasn't kept. Should it say so at dawn?
- **Two dusks at the same instant lose a day, even in different vaults.** I brought vaults 2 and 3 to Monday's dusk in the same millisecond, in two windows. Vault 2's day was lost in all four tries, with no warning, and its button said "Play again". A person would rarely hit this.
- **A slow browser stretches closing time.** At two frames a second, dusk came six seconds' worth of frames after 6 pm. The ticket says never more than three.
- **A heap of glass can swallow all of the sun,** where README.md said about half. It took a search to find one. At vault 1's dawn, hang glasses 1 to 9 at these (x, y, degrees): (526, 262, 60), (554, 203, 61), (509, 211, 77), (551, 247, 152), (523, 224, 80), (528, 202, 87), (546, 256, 39), (504, 212, 48), (539, 225, 117). Only a trace of light comes out.

## 2027-01-08, of ee5ce15

The code is as it was for the review above, so its bugs still stand. I looked where it didn't, and found three more. One stops play on a small phone, and two are minor. None loses a page or miscounts a book.

**What I tried,** all in Chromium, with its emulated touch screen for phones. To reach later days, I wrote saved weeks into its storage.

- Scrolling and tapping from 320 by 568 to 1920 by 950, turning the phone during a drag, and letting go outside the picture.
- Dawn's tips, followed by finger in 50 random vaults. They began the day in each. About 2,600 random drags, keys and waits brought no error.
- Double taps on "Start the week over", "On to Wednesday" and "Play again", and Enter held down. None threw anything away.
- Caps Lock, Ctrl, the number pad, and French and Russian keys. A Russian layout's A does nothing.
- Storage that fills up in midweek, which behaved as README.md says.
- Four books at once, a day of under a second, and a dusk that lists 18 books.

### Bugs

**1. On a small phone that's held sideways, the picture fills the screen and the page can't be scrolled.**

- *Input.* Open the page on a touch screen of 568 by 320. Swipe gently up from the title, until it has left the screen. Then try to reach the rack, or Begin.
- *Right answer.* The whole picture is in view, as at 640 by 360, or at least the rest can be scrolled to. Splitting needs the rack, and from Tuesday only Begin starts a day by touch. README.md's limits rule out no size of screen.
- *What it did.* The picture was 460 pixels tall, with the rack and the lowest alcoves off the screen. The swipe moved the page 85 pixels, and left Begin 174 below the screen's edge. Further swipes on the picture didn't scroll it, and nor did two fingers. A hard flick from the title does get past it. It was the same at 592 by 336, and the picture is too tall at any sideways width up to 608.

**2. When four books are finished at once, one is never announced.** This one is minor.

- *Input.* Take vault 1's Tuesday, with Wim, Quill, Vesna and Odile each two pages from the end. Move the mirror to (570, 345), and hang panes at (522, 185) and (543, 265). Aim the upper pane at Wim, the lower at Quill and the mirror at Vesna. Hang a third pane at (339, 251), and aim it at Odile. All four have 15 candles. Press P.
- *Right answer.* Four announcements. README.md says of finished titles that "each is announced for three seconds".
- *What it did.* The ledger said "4 of 18 books finished", and Quill's, Vesna's and Odile's were announced. "Wim finished A History of Moths." wasn't shown in any frame.

**3. A very short last day has no light in its picture.** This one is minor too.

- *Input.* Take vault 1's Thursday, with 35 books finished and Wim at 221 of 224 pages. Aim the beam at him, and press P.
- *Right answer.* The picture shows the beam from the shaft to his globe. SPEC.md says that dusk brings "a picture of where the light fell".
- *What it did.* It said "All 36 books, by Thursday 6:00 am" and "100% on the globes", beside a picture without a single ray. With ten pages to go, it drew two rays.

### For the owner to decide

- **An old tab's "Start the week over" throws away days that it doesn't show.** Leave one tab at Tuesday's dawn, and play on to Thursday in another. The first still says "Tuesday · 1 of 36 this week", and a yes there wipes Thursday's 4 of 36. Should the question name the saved week's day and books?
- **Announcements can cover Pause on a short phone,** which has no P key. At 375 by 553, three at once did, until they went. At 390 by 664 they didn't.
