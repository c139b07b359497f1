# Grasshopper on Bending Stems

The grasshopper has left the harvest late. He has 30 jumps to cross a meadow, picking seeds from
stems that bend under him and whip away when he leaps. Every seed makes him heavier, and his
pack holds sixteen. At home he can unload, and then stay for the winter or gamble on another trip.
There are three meadows, and in each you can see less of a leap before you make it.

It's a page of HTML and SVG, written in Stet. Stet's pages are experimental, and this one has only
been tried in Chromium.

    stet run             # serves it, and prints the address
    stet test --scripts  # needs Node 22.15 or later, and Chromium
    stet prove

## Playing

Press anywhere but on the controls, pull back and let go. A finger or a pen may rest for any time,
before or during a pull. Escape or a mouse's right click calls a pull off.

Or use the sliders, or the arrow keys and Space. A slider that has the focus keeps the arrow keys,
and a button that you tab to keeps Space until you move on by Tab, an arrow key or the pointer. On
"Drop a seed", each Space or Enter drops one seed, and does nothing while the stem sways or the pack
is empty. Space leaps after a click on any move's button, and after a key has pressed Leap or Cross
bridge.

While he aims, the view slides or widens until he and all of the guide are on the screen, clear of
the figures, the news and the controls. It stays as it is if they already are, and goes back once he
leaps. It makes room only for what the guide shows, so it doesn't give away where a hidden leap
ends. The soil rises if the news needs more of it.

**The smallest windows and the largest text.** All of that holds, and every button is wholly on the
screen, in any window that's at least as wide and as tall as one of these, with a mouse or touch.
In a smaller one, or with larger text, the game plays on but parts of it may be hidden. A dialog
that's taller than the window scrolls.

| The browser's font size | The smallest windows |
|-|-|
| Up to 16, which is the usual | 320 by 568, 480 by 320, or 667 by 280 |
| Up to 24 | 390 by 664, 720 by 480, or 1000 by 420 |

The view has most of its room on his right. From his first homecoming, it turns smoothly to give
that room to the side that he aims toward, short of the meadow's ends. Straight up keeps the last
side.

- **Green** holds him. He picks the seeds in reach, unless one more would fold his perch. A landing
  in the top third shakes the rest down to the ants, unless his new load bows the stem.
- **Blue** bows into a bridge. If it touches a stem that will bear him, he can cross (C) without
  spending a jump. The bridge is weighed while he crosses, at the height where he landed on it. He
  picks its seeds from the tip down, until his pack is full or one more would fold the bridge or his
  new perch. The rest stay hanging, and the news names the first of those three that stopped him.
  While he aims at a bridge that will offer no crossing, its label adds "dead end". That's judged by
  the load that he'll have once he has landed, and on his last jump it's true of every bridge.
- **Dotted red** folds for good, and drops him and its seeds. The red creeps down as his load grows.
  Dropping a seed (D) is free, but the ants get it.
- Landing on soil spills one seed, and in water three. Stones are safe.
- For 0.45 seconds he can't grab a stem that he was touching when he jumped. So a weak hop from low
  on a stem falls past it to the soil.

**Home.** Getting home adds his pack to what's stored. He stands at the door, aiming 30° left at
85%, and may leap out again into the meadow as he left it. A hop that lands at home costs a jump
like any other. Stored seeds weigh nothing, and can't be spilled or dropped.

**Staying.** While he's ready to aim at home, "Stay for winter" (S) ends the journey for free. He
stays without being asked if he gets home with fewer than two jumps left, or with no seed left on
any stem. Only staying earns stars or a best harvest. If his last jump ends anywhere else, winter
came first. That jump lands like any other, and then no seed moves and he earns nothing, whatever he
has stored. Once the ending has been closed, "Show the ending" brings it back.

**Being late.** He's late when he's away from home, and the level distance to the door is more than
200 mm × (jumps left − 2). While he's ready to aim and late, and only then, the news adds "Time to
head home." and the jumps figure turns red. It's a rule of thumb, and promises nothing.

**Stars.** Eight stored seeds last the winter and earn a star, twelve a second, and sixteen a third.
The fourth takes 22 in Dewdrop Bank, 20 in Puddle Hollow and 18 in Frost Edge. The news at home, and
the ending once he stays, say what's stored and how many more the next star takes. A star that isn't
earned is faint, or hollow in a contrast theme.

**Best harvests.** More seeds is better, and then fewer jumps spent by the time that he stays.
Meadows shows both, unless he stayed with no seeds at all. A best harvest from before jumps were
kept shows none, until one at least as large replaces it.

**Giving up.** A journey is under way from its first leap until he stays or winter comes. While it's
under way, choosing any meadow first asks whether to give it up, which earns nothing, even at the
door. The question says how many seeds are stored, if any. Enter and Escape keep the journey, and no
game key acts while the question is open. A leap that's in the air still lands, and if that ends the
journey, the question goes.

**What's kept.** The browser keeps each meadow's best harvest, whether the sound is on, the meadow
that he was last in, and a journey that's under way. A reload or a new tab goes on with that journey
without asking, and he's ready to aim at once. The jumps left, every seed, the folded stems, the aim
and the side that the view looks to are as they were. The news says "Welcome back." in place of the
last move. With no journey under way, the page starts afresh in the last meadow, or in Dewdrop Bank
on a first visit, and an ending isn't shown again.

- A move counts from the moment that it's made. After a reload in the middle of a leap, a fall or a
  crossing, he's where it would have left him. If that ends the journey, it earns what it would
  have, and its ending is shown that once.
- If Back wakes a page that the browser had put to sleep, and what's kept has changed since, the
  page reloads. Until the new one arrives, it shows just a line that says so, and nothing that's
  pressed counts.
- If what's kept can't be read, or is no journey that its meadow could hold, the page starts afresh
  in Dewdrop Bank, and best harvests are untouched.
- If the browser won't keep a move, the game plays on without a word. The page then removes what it
  had kept of the journey and the meadow, so that a reload can't bring back an earlier state.
- A browser that crashes can lose its last minute of saves, as it can for best harvests.

**Tabs.** Each open tab plays on by itself, and the browser keeps just one journey: that of the tab
where the player last made a move, changed the aim or started a meadow. So even aiming in a tab that
has no journey under way replaces what another tab had kept, until that tab's next move or aim. And
a journey that has ended in one tab can go on in another that has it open. Opening a tab, a key that
does nothing, and the landing of an earlier leap don't count as moves.

## The rules, and how they're checked

The proofs cover the game in site/src/rules, in any meadow. They stop at its geometry and motion,
which are in floats, and at the page. They're about moves that finish: that a move never panics,
and that every flight ends, are only tested. Indexes and each plain `require` are checked at run
time wherever they aren't proved.

**Thickness, landing height and load decide whether a stem bends or folds.** It holds while
(10 + seeds) × height ≤ 400 × thickness², in millimeters. In its top third, it bows into a bridge
from three fifths of that limit, and shakes below that.

- Proved, with those numbers: a landing folds a stem exactly when it wouldn't hold, and otherwise
  bends, shakes or bows it by the load that he has after picking. He's never left on a stem that
  can't bear his load, and a bridge bears all that he picks while crossing it. A folded stem stays
  folded, and he never perches on it. He crosses only from a bridge, to another stem that stands and
  will bear him. A thicker stem, a lower grip or a lighter load never turns a hold into a fold, or
  loses more of his push. A stem takes 5% of a push, rising to 35% at its limit. The heights that
  are worked out for the blue and the red agree with the rule.
- Only tested: where a leap meets a stem, which stem a bridge touches and that he can then cross,
  that a leap is slowed by what his perch takes, the direction and strength of the whip, which way a
  fold throws him, and that the colors and folds are drawn where they should be.

**Each seed is on a stem, carried, fallen or stored, and is never counted twice.**

- Proved: each seed starts on just one stem, and the four counts always add up to the seeds that
  the meadow began with. No move or frame changes a fallen or stored seed. He carries at most
  sixteen. What's stored starts at none, never shrinks, and grows only as he gets home, by just
  what he carried there. So no seed is stored twice.
- Proved of each move: a landing touches only the seeds that hang on that stem, and a crossing only
  those on the bridge. A fold or a shake leaves none hanging, and no other landing on a stem, nor a
  crossing, loses any. On a stem that holds, he picks just those within 38 mm, and on a crossing all
  of the bridge's. He stops short only when his pack is full, or one more would fold the bridge or
  the stem that he ends on. Soil spills one, water three, a stone none and a drop one, or as many as
  he has. The counts of seeds picked and lost that a move hands to the news are right. So is its
  word on whether he had to leave a seed, and the first of those reasons that stopped him.
- Only tested: that the game makes the right one of those moves, and just once, the order in which
  he picks, which kind of ground he hits, and the figures, words and seeds that the page shows.

**A journey earns stars or a best harvest only when he stays at home.**

- Proved: a journey has a score exactly when it has ended with him at home, and the score is what's
  stored and the jumps spent. Staying by choice works exactly when he's ready to aim at home, and
  moves no seed and costs no jump. At home, he's made to stay exactly when he has fewer than two
  jumps, or no seed is left on any stem. Away from home, a journey ends only with no jumps left. No
  move changes it once it has ended. The stars for a number of seeds, and how many more the next
  takes, follow the numbers above.
- Only tested: that the page gives stars and best harvests for that score alone, and so none for
  giving up, a reload or being caught out.

**A best harvest never gets worse.**

- Proved: of two harvests, the one that's chosen is at least as good as both.
- Only tested: that the browser keeps that one, for the right meadow, with two tabs open, and beside
  a harvest from before jumps were kept. Two tabs that stay within a few milliseconds of each other
  could lose one harvest, since a browser has no lock on its storage.

**With one tab open, the same moves give the same results after a reload, and a journey that has
ended or was given up never comes back.** What's kept is called a bookmark. The proofs are about
making and opening one. That the browser holds the right one, as after giving up, is only tested.

- Proved: a bookmark has a journey in it exactly while one is under way, and reads back from its
  text unchanged. It opens with the meadow, perch, jumps, seeds and folded stems that his last move
  leaves, whether or not that move was watched to its end. The aim and the side that the view looks
  to are the same too, except that after a leap home they're the door's. That supposes that he's
  within the meadow's ends, and not above a stem's tip.
- Proved: no move goes differently because the stems have stopped swaying. A bookmark that's made
  after a journey has ended opens with 30 jumps and every seed on its stem. Whatever text is opened,
  he carries at most sixteen, no seed is added or missing, and his perch stands and bears him. A
  bookmark that has been edited by hand is believed if the journey in it keeps the rules.
- Only tested: that he keeps within those bounds, and that a stem which folds during a reload lies
  on the same side. So is all that the page does: keeping a bookmark at each move, replacing it when
  a journey ends or is given up, which tab's is kept, a browser that's full, the news and the view.
- Proved of Back: keeping a bookmark writes nothing unless the page has found that it's up to date.
  Nothing else writes to the browser's storage but entering a harvest and switching the sound. That
  the page finds this out rightly, and that an old copy changes neither of those, are only tested,
  in Chromium, with the reload held back.
- Only tried by hand, in Chromium: that the game plays where storage is forbidden.

**Aiming begins only after the perch has settled.**

- Proved: the game is never ready to aim while his stem counts as swaying, while he's in the air,
  or with no jumps left. After any landing, crossing or drop that leaves him on a stem, it counts as
  swaying, and he waits only as long as it does. A reload skips that wait. A leap, a crossing or a
  drop does nothing unless the game is ready to aim. A leap then costs exactly one jump, and nothing
  else costs any.
- Only tested: that a stem really moves, counts as swaying until it's still, and does come to rest,
  even on a slow screen or after the tab was hidden, and that the pointer, keys and sliders wait.

**Nothing that's pressed on the page gives up a journey unless the player has agreed.** This is
only tested, on generated keys and clicks at each stage of a journey, and on double clicks.

**Within the limits above, he and all of the guide come onto the screen, clear of the figures, the
news and the controls, and every button is whole.** This is only tested: in Chromium from six
places, at each limit and on windows and font sizes from 12 up that are drawn from within them, and
by the camera's own sums for generated perches and aims on sixteen sizes of screen, looking either
way. The camera measures the panels, but that the controls themselves fit was tried with just one
set of fonts. It's also tested that the label stays off the ring, though it can lie over a few dots,
and that the view moves smoothly, leaves a held pull's aim alone, and makes no room for a leap that
fits or for the hidden part of one.

**A key on "Drop a seed" never spends a jump.** This is only tested, on generated runs of keys.

These are only tested too:

- In each meadow, a full pack can be brought home without crossing, and the fourth star can be
  earned.
- A leap lands as its label said, dead ends included. A fold's label counts only the stem's own
  seeds, and not any that he spills when he then hits the ground.
- A finger can rest at any point of a pull. That's with Chromium's emulation, and no real phone.
- An earned star looks it, by its pixels, with Chromium's forced colors on or off, light or dark.
- He's warned when he's late, and the view turns with his aim.
- On sixteen sizes of screen, from 320 pixels up, the figures hide no stem, and the controls fit.

That a pen can rest is untested. That only the mouse's main button starts a pull was tried by hand.
How the falling seeds, ants and snow move was checked only by eye, and nobody has listened to the
sounds.

## The code

In site/src, rules/ is the whole game, with no vars or views. play.stet holds the game in progress,
keeping.stet keeps its bookmark in the browser, scene/ draws it, and panels/ has the controls and
dialogs. The scripts in test/ drive the built site in Chromium, for what a page test can't do:
Back's cache of pages, a long press, the browser's font size and forced colors.

The page uses Stet's look, icons, dialog, tooltips and shortcuts. It leaves out toasts, since
there's news after every jump and they'd pile up over the meadow. It leaves out extra/zoomable,
since a drag and the arrow keys aim here, and the camera follows him by itself. The question about
giving up is an AlertDialog and not `dialog.confirm`, whose words couldn't keep up with a leap that
lands behind it.
