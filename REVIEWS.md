# Reviews

## 2027-01-08, of 9d93418

I found two bugs, both with the browser's Back button, and none in the rules of light, reading or the week.

**What I tried,** all in Chromium, and mostly with the frames stepped by a script:

- Whole weeks in vaults 1, 7 and 4294967295, played by dragging, with a reload on every other night. At each frame, the cards' candles came to no more than the sun's, pages turned only for lit readers, and none was lost or gained, even overnight. Each book was announced and counted once. A closing time with its reader in the dark lasted three seconds.
- A winning week's result at seven sizes, from 667 by 331 to 1366 by 800. It was on the first screen at each.
- Three tabs, a week started over during another tab's day, storage that's full or refused, and saving the picture twice and opening it.
- Odd vault numbers, keys behind the help, a second finger, and all nine glasses in a heap, which still drew about 60 frames a second.

### Bugs

**1. Back can bring up a morning that has already been played, and the day that's played from it is thrown away.**

- *Input.* In a new browser with one tab, open `/`. Then go to `/?vault=1` by the address bar, as with a shared link. Press 1, X and P, and wait for Monday's dusk. Press Back. Drag the beam onto Wim's globe, press Begin, and play to dusk.
- *Right answer.* Back gives Tuesday's dawn. README.md says that "coming back" gives "the morning of the first day that hasn't reached dusk".
- *What it did.* Back gave Monday's dawn, with no warning. Three minutes later, dusk had "1 of 18 books finished" and "This day wasn't kept, because another tab had already played it or started the week over", though there was no other tab. After a reload it was "Tuesday · 0 of 36 this week" and "Best: 0 books". I saw this on the real clock too.

**2. Declining to leave at Back or a reload doesn't pause the day.** This one is minor.

- *Input.* Open `/`, and press "Next vault" and then "Previous vault". Drag the beam onto Wim's globe, and press Begin. Press Back, and cancel "Leave before dusk?". Or reload, and cancel the browser's question.
- *Right answer.* The day is paused, as it is after "Next vault" and "Stay". README.md says of the questions before you "leave or reload" that "any answer but yes leaves everything as it was, with a day that had begun paused".
- *What it did.* The day ran on as soon as the question closed, and the button still said "Pause". After Back, the next four seconds took the clock from 6:10 to 6:30 am, and Wim from 36 pages to 76. A reload did the same.

### For the owner to decide

README.md allows each of these, but they could hurt a player.

- **A second tab lets you play a day that can't count.** Open vault 1 in two tabs, and finish Monday in one. The other still offers Monday, and says only at its dusk that the day wasn't kept. Should it say so at dawn?
- **Two dusks at the same instant lose a day, even in different vaults.** I brought vaults 2 and 3 to Monday's dusk in the same millisecond, in two windows. Vault 2's day was lost in all four tries, with no warning, and its button said "Play again". A person would rarely hit this.
- **A slow browser stretches closing time.** At two frames a second, dusk came six seconds' worth of frames after 6 pm. The ticket says never more than three.
- **A heap of glass can swallow all of the sun,** where README.md said about half. It took a search to find one. At vault 1's dawn, hang glasses 1 to 9 at these (x, y, degrees): (526, 262, 60), (554, 203, 61), (509, 211, 77), (551, 247, 152), (523, 224, 80), (528, 202, 87), (546, 256, 39), (504, 212, 48), (539, 225, 117). Only a trace of light comes out.
