# Reviews

## 2027-01-08, at e86c378

A leap is (angle, push). The figures are jumps left, on stems, carried, fallen and stored. The first
trip is the one in TICKET.md.

### Bug: after Back, a journey that was given up can come back, and wipe out the one under way

It needs one tab, Chromium, and a page that's slow to arrive. Here the built site's server took two
seconds to answer, and one second was enough too.

1. In Dewdrop Bank, leap (30, 88): 29, 27, 3, 0, 0.
2. In the same tab, go to some other page, and then to the game's address again.
3. Choose Puddle Hollow, give up the journey, and leap (25, 95): 29, 23, 2, 0, 0.
4. Press Back twice. Within a second, press the left arrow, or pull and let go.

**The right answer** is Puddle Hollow's journey. The ticket says that it must hold that "with one tab
open, a journey that has ended, or that I gave up, never comes back", and README.md says so too.

**What it did.** It showed the Dewdrop Bank journey, ready to aim, for as long as the page took to
arrive. After the left arrow, it then opened with "Welcome back." in Dewdrop Bank, at 29, 27, 3, 0, 0
and 28° right, and so did a later reload. Puddle Hollow's journey was lost without a word. With the
whole first trip in step 1, and S in step 4, the journey that had been given up earned a best harvest
of 16 seeds in 12 jumps. If nothing is pressed until the page has arrived, the answer is right.

### For the owner to decide

Each of these was seen, and may be as it's meant to be.

- **One key in a spare tab can cost a journey.** Open two tabs, make the first trip in one, and press
  an arrow key in the other. Reloading the first then gives 30, 30, 0, 0, 0. That's as the ticket
  words it. Should aiming count in a tab that has no journey?
- **A harvest can be lost between tabs.** Make a last leap home, switch tabs before he lands, aim
  there, and close the first. No best harvest is kept, though a move counts once it's made.
- **A crash can undo staying.** Chromium was crashed about a second after the ending of the first
  trip. It reopened at the door, with 16 seeds stored and no best harvest. README.md warns of this.
- **A full browser loses the journey without a word.** With storage filled at the door, changing the
  push from 85 to 100 removed the journey, and a reload gave 30, 30, 0, 0, 0. README.md says so.
  Staying there instead gave a notice, and lost the harvest, though ending the journey made room.
- **That notice covers the controls.** Where storage is forbidden, staying brings up "Your changes
  couldn't be saved on this device." It stays into the next journey until it's dismissed. At 390 by
  800 it hides Leap, Cross bridge and Drop a seed, and at 1280 by 800 Push and most of Leap.
- **A fold's label leaves out the fall.** Leap (30, 88), and aim (36, 74). The label says "Folds! · 3
  to the ants", and they get 4, since he falls on soil.

### What else was tried, and was right

- In Chromium, on the built site: the ticket's cases 1 to 4, and 54 random journeys over the three
  meadows, of 1,506 moves in all. Each was played twice, once with a reload during or after every
  move. The figures, aim, labels, news, folds, endings and best harvests agreed. The seeds always
  added up, and every perch bore him by README.md's numbers.
- On the rules alone: 750 random journeys. Every move came to rest, and a bookmark made as it began
  opened as the same game that its frames left.
- A reload during a pull, two reloads during a last leap, closing the tab during one, quitting the
  browser, Back and Forward with and without the browser's cache of pages, and forbidden storage.
- Eighteen damaged or edited bookmarks, including one cut short, one doubled and two nested 200,000
  deep. None broke the page or touched the best harvest that was there.
- Touch, a double leap, Ctrl with the game's keys, and the dialogs on a 320-pixel phone, both ways up.

No other browser was tried, and nobody listened to the sounds.
