# Reviews

## 2027-01-08, at e86c378

A leap is (angle, push). The figures are jumps left, on stems, carried, fallen and stored. The first
trip is the one in TICKET.md.

### Bug: after Back, a journey that was given up can come back, and wipe out the one under way

It needs one tab, Chromium, and a page that's slow to arrive. Here the built site's server took two
seconds to answer, and one second was enough too.

1. In Dewdrop Bank, leap (30, 88): 29, 27, 3, 0, 0.
2. In the same tab, go to some other page, and then to the game's address again.
3. Choose Puddle Hollow, give up the journey, and leap (25, 95): 29, 23, 2, 0, 0.
4. Press Back twice. Within a second, press the left arrow, or pull and let go.

**The right answer** is Puddle Hollow's journey. The ticket says that it must hold that "with one tab
open, a journey that has ended, or that I gave up, never comes back", and README.md says so too.

**What it did.** It showed the Dewdrop Bank journey, ready to aim, for as long as the page took to
arrive. After the left arrow, it then opened with "Welcome back." in Dewdrop Bank, at 29, 27, 3, 0, 0
and 28° right, and so did a later reload. Puddle Hollow's journey was lost without a word. With the
whole first trip in step 1, and S in step 4, the journey that had been given up earned a best harvest
of 16 seeds in 12 jumps. If nothing is pressed until the page has arrived, the answer is right.

### For the owner to decide

Each of these was seen, and may be as it's meant to be.

- **One key in a spare tab can cost a journey.** Open two tabs, make the first trip in one, and press
  an arrow key in the other. Reloading the first then gives 30, 30, 0, 0, 0. That's as the ticket
  words it. Should aiming count in a tab that has no journey?
- **A harvest can be lost between tabs.** Make a last leap home, switch tabs before he lands, aim
  there, and close the first. No best harvest is kept, though a move counts once it's made.
- **A crash can undo staying.** Chromium was crashed about a second after the ending of the first
  trip. It reopened at the door, with 16 seeds stored and no best harvest. README.md warns of this.
- **A full browser loses the journey without a word.** With storage filled at the door, changing the
  push from 85 to 100 removed the journey, and a reload gave 30, 30, 0, 0, 0. README.md says so.
  Staying there instead gave a notice, and lost the harvest, though ending the journey made room.
- **That notice covers the controls.** Where storage is forbidden, staying brings up "Your changes
  couldn't be saved on this device." It stays into the next journey until it's dismissed. At 390 by
  800 it hides Leap, Cross bridge and Drop a seed, and at 1280 by 800 Push and most of Leap.
- **A fold's label leaves out the fall.** Leap (30, 88), and aim (36, 74). The label says "Folds! · 3
  to the ants", and they get 4, since he falls on soil.

### What else was tried, and was right

- In Chromium, on the built site: the ticket's cases 1 to 4, and 54 random journeys over the three
  meadows, of 1,506 moves in all. Each was played twice, once with a reload during or after every
  move. The figures, aim, labels, news, folds, endings and best harvests agreed. The seeds always
  added up, and every perch bore him by README.md's numbers.
- On the rules alone: 750 random journeys. Every move came to rest, and a bookmark made as it began
  opened as the same game that its frames left.
- A reload during a pull, two reloads during a last leap, closing the tab during one, quitting the
  browser, Back and Forward with and without the browser's cache of pages, and forbidden storage.
- Eighteen damaged or edited bookmarks, including one cut short, one doubled and two nested 200,000
  deep. None broke the page or touched the best harvest that was there.
- Touch, a double leap, Ctrl with the game's keys, and the dialogs on a 320-pixel phone, both ways up.

No other browser was tried, and nobody listened to the sounds.

## 2027-01-08, a second review, at 4eda991

The review above was mostly about keeping a journey, and its bug is still open. This one is about
keys, touch, display settings and geometry, and uses the same notation. The page was the built site
in Chromium. Touch and high contrast were Chromium's emulation, and no real phone was tried.

### Bug 1: a second Space on "Drop a seed" makes him leap

1. In Dewdrop Bank, leap (30, 88): 29, 27, 3, 0, 0.
2. Tab to "Drop a seed", and press Space: 29, 27, 2, 1, 0.
3. Wait for the stem to settle, and press Space again.

**The right answer** is 29, 27, 1, 2, 0. README.md says that "a button that you tab to keeps Space",
and that dropping is free. On a stone, the same keys do drop two seeds.

**What it did.** He leaped, to 28, 27, 2, 1, 0, and that jump can't be taken back. With Enter in
place of Space, the second press does nothing. (keys.tests wants Space to leap once Leap or Cross
bridge has been pressed by a key, but doesn't ask that of Drop a seed.)

### Bug 2: a finger that rests before it pulls can't aim or leap

On a first visit at 390 by 800, with touch, press the sky and keep still for 0.7 seconds. Then pull
60 pixels left and 80 down, and let go. To repeat it, use DevTools' kind of touch
(`Emulation.setEmitTouchEventsForMouse`), since `Input.dispatchTouchEvent` made no long press.

**The right answer** is a leap of (37, 67), as it is after resting for 0.5 seconds. The page and
README.md say to press anywhere, pull back and let go, and give no time limit.

**What it did.** Nothing, though the page got every move of the finger. The aim stayed at (30, 85),
and the figures at 30, 30, 0, 0, 0. Rests of up to 2.5 seconds were tried, and did the same.

### Bug 3: in high contrast, every harvest shows four stars

Turn on forced colors (`forced-colors: active`, as Windows' contrast themes do). In a browser that
has kept nothing, hop (0, 15) thirty times. Then choose "Try again", and open Meadows.

**The right answer** is no stars, since README.md says that only staying earns them.

**What it did.** "Winter came first" had four solid stars above it, and so did all three meadows. A
best harvest of 8 seeds, which earns one, also showed four. Earned and unearned stars look the same.

### Bug 4: the figures can hide the guide, and with large text they hide him

Leap (15, 100), (20, 100) and (20, 100), aim (5, 100), and wait five seconds.

**The right answer,** by README.md, is that "he and all of the guide are on the screen, clear of the
figures and the controls". They are at 320 by 568 with a mouse, and at 390 by 664 with touch.

**What it did.** This many of the guide's 43 dots were wholly behind the figures:

| Screen | Dots hidden |
|-|-|
| 320 by 568 with touch, which is one of the fifteen tested sizes | 5 |
| 667 by 280, with a mouse or touch | 18 |
| 390 by 664 with touch, and the browser's font size at 20 in place of 16 | 13 |
| The same at 24 | 19, and most of him. "Drop a seed" also runs off the screen |

### For the owner to decide

- **Holding Space can skip the ending.** Make the first trip, and hop 16 times. Make the last hop
  with Space, and hold it for a second. Letting go presses "On to Puddle Hollow", and that ending
  can't be shown again. The best harvest is kept.
- **A double click on Leap can spend two jumps,** if the first lands between the clicks. From the
  start, (70, 21) does that, and leaves 28.
- **D does nothing on a Russian layout,** where that key gives "в". Its button still works.
- **"Your jumps ran out before you got home"** is also said if he got home with no seeds, went out
  again and was caught.
- **Meadows has a sideways scroll bar** that it doesn't need, even at 1920 by 1080.

### What else was tried, and was right

- On the rules alone: all 48,340 bridges that the three meadows can make, by stem, height, load and
  side, with no stem folded. None that comes within 6 mm of a stem that would bear him is a dead end.
  Also 321,048 leaps with an empty pack, from the foot and the highest hold of every stem, the banks
  and the meadows' ends. Each ended inside the meadow, within 1.8 seconds.
- 4,560 random keys, clicks, pulls, second fingers and pauses, in 38 sessions. Nothing panicked, the
  seeds always added up, and no journey was given up unasked. Whenever he was ready to aim on a
  journey, the bookmark matched the figures and the aim.
- 2,688 random aims on fourteen sizes of screen, with a mouse and with touch. The worst overlap was
  8 pixels, of the news on the ring, at 480 by 320. Bug 4 took a chosen perch and aim.
- Game keys behind How to play and Meadows, the ending opening over each of them, Caps Lock, a slider
  held through a leap home, a resize or a right click during a pull, letting go over "Stay for
  winter", double clicks on that and on the ending's "On to Puddle Hollow", and dark mode.
- A best harvest that was earned before Back woke an older page is shown there, and outlasts a worse
  one. After storage is cleared in mid-journey, the next move keeps the journey again. Best harvests
  that can't be read don't stop the game, and the next stay sets them aside as "harvests.unread".
