# Grasshopper on Bending Stems

The grasshopper has left the harvest late. He has 30 jumps to cross a meadow and bring seeds home,
leaping between stems that bend under him and whip away when he jumps. Every seed makes him heavier,
which changes the stems that will hold him. There are three meadows, and each shows you less of a
leap than the one before.

The game is a page of HTML and SVG, written in Stet. To start it, run this, and open the address
that it prints. It needs Node 22.15 or later, and has only been tried in Chromium, since Stet's
pages are experimental.

    stet run

## How to play

Press anywhere but on the controls, pull back, and let go to leap. You can also aim with the sliders
or the arrow keys, and leap with Space. A dotted guide shows the leap, and if you can see its end, a
label says what will happen there. After each landing, you wait for his stem to settle.

A stem's colors show what it will do if he lands there with his present load.

- **Green holds him,** and he picks the seeds in reach. A landing in the top third shakes the rest
  down to the ants.
- **Blue bows into a bridge.** If it touches a stem that will bear him, he can cross (C) without
  spending a jump, and picks the bridge's seeds on the way.
- **Dotted red folds** for good, and drops him and its seeds. The red creeps down as his load grows.

Landing on soil spills one seed, and landing in water spills three, but stones are safe. His pack
holds sixteen. Dropping a seed (D) lightens him and costs no jump, but the ants get it.

Home is at the right-hand end, and getting there stores his pack. He can then leap out for more, or
"Stay for winter" (S), which ends the journey for free. **Only staying earns anything.** If his last
jump ends away from home, winter came first, and what he has stored doesn't count.

Eight stored seeds last the winter and earn a star, twelve earn a second, and sixteen a third. The
fourth takes 22 in Dewdrop Bank, 20 in Puddle Hollow and 18 in Frost Edge.

### Try it

A first visit opens in Dewdrop Bank. Set the Angle and Push sliders as below, and press Leap.

| Your move | The label says | The page then says | He carries |
|-|-|-|-|
| Leap 30° right at 88%. | Shakes · pick 3 | The stiff stem shakes. You pick 3 seeds. | 3 |
| Leap 55° right at 60%. | Bridges | The stem bows into a bridge. You can cross from here. | 3 |
| Press "Cross bridge". | | Across, without spending a jump. You pick 2 seeds. One more seed would have folded the bridge. | 5 |
| Leap 90° right at 15%. | Soil · 1 to the ants | Thud! The ants get 1 seed. | 4 |

He now has 27 jumps left, 25 seeds are still on stems, and one has fallen.

## The fine print

### Stems and seeds

A stem holds while (10 + seeds) × height ≤ 400 × thickness², in millimeters. In its top third, it
bows into a bridge from three fifths of that limit, and shakes below that. His load after picking
decides which. A stem takes 5% of his push, rising to 35% at its limit.

He can reach the seeds within 38 mm, and picks them until his pack is full or one more would fold
his perch. On a crossing he picks from the tip down, until his pack is full, or one more would fold
the bridge or his new perch. The bridge is weighed at the height where he landed on it. The rest
stay hanging, and the news names the first of those three reasons that stopped him.

The label adds "dead end" for a bridge that will offer no crossing. That's judged by the load that
he'll have once he has landed, and on his last jump it's true of every bridge.

For 0.45 seconds, he can't grab a stem that he was touching when he jumped. So a weak hop from low
on a stem falls past it to the soil.

### Home, winter and best harvests

At home he stands at the door, aiming 30° left at 85%, and the meadow is as he left it. A hop that
lands at home costs a jump like any other. Stored seeds weigh nothing, and can't be spilled or
dropped. He can stay whenever he's ready to aim there. He stays without being asked if he gets home
with fewer than two jumps left, or with no seed left on any stem. A last jump away from home lands
like any other, and then no seed moves.

He's late when he's away from home, and the level distance to the door is more than
200 mm × (jumps left − 2). While he's late and ready to aim, and only then, the news adds "Time to
head home." and the jumps figure turns red. That's a rule of thumb, and promises nothing.

The news at home, and the ending once he stays, say what's stored and how many more the next star
takes. A star that isn't earned is faint, or hollow in a contrast theme. Once the ending has been
closed, "Show the ending" brings it back.

A meadow's best harvest is the one with the most seeds, and then the fewest jumps spent by the time
that he stays, so it never gets worse. Meadows shows both numbers, unless he stayed with no seeds. A
best harvest from before jumps were kept shows no jumps, until one at least as large replaces it.

A journey is under way from its first leap until he stays or winter comes. During that time,
choosing any meadow first asks whether to give it up, and says how many seeds are stored, if any.
Giving up earns nothing, even at the door. Enter and Escape keep the journey, and no game key acts
while the question is open. A leap that's in the air still lands, and if that ends the journey, the
question goes.

### Reloads and tabs

The browser keeps each meadow's best harvest, whether the sound is on, the last meadow, and a
journey that's under way. A reload or a new tab goes on with that journey without asking, and he's
ready to aim at once. The jumps left, every seed, the folded stems, the aim and the side that the
view looks to are as they were, and the news says "Welcome back." in place of the last move. With no
journey under way, the page starts afresh in the last meadow, and an ending isn't shown again. With
one tab open, the same moves give the same results after a reload, and a journey that has ended or
was given up never comes back.

- A move counts from the moment that it's made, so a reload during a leap, a fall or a crossing
  finds him where it would have left him. If that ends the journey, it earns what it would have, and
  its ending is shown that once.
- If Back wakes a page that the browser had put to sleep, and what's kept has changed since, the
  page reloads. Meanwhile it shows just a line that says so, and nothing that's pressed counts.
- If what's kept can't be read, or is no journey that its meadow could hold, the page starts afresh
  in Dewdrop Bank, and best harvests are untouched. A journey that was edited by hand is believed if
  it keeps the rules.
- If the browser won't keep a move, the game plays on without a word. It removes what it had kept of
  the journey and the meadow, so that a reload can't bring back an earlier state.
- Each open tab plays on by itself, and the browser keeps just the journey of the tab where you last
  made a move, changed the aim or started a meadow. Opening a tab, a key that does nothing, and the
  landing of an earlier leap don't count. A journey that has ended in one tab can go on in another
  that has it open.

### The pointer and the keys

A finger or a pen may rest for any time, before or during a pull. A mouse pulls only with its main
button. Escape, a right click or switching to another tab calls a pull off.

A slider that has the focus keeps the arrow keys, and a button that you tab to keeps Space until you
move on by Tab, an arrow key or the pointer. On "Drop a seed", each Space or Enter drops one seed,
and does nothing while the stem sways or the pack is empty. Space leaps after a click on any move's
button, and after a key has pressed Leap or "Cross bridge".

### The view

The view has most of its room on his right. From his first homecoming, it turns smoothly to give
that room to the side that he aims toward, short of the meadow's ends. Aiming straight up keeps the
last side. The soil rises if the news needs more of it.

While he aims, the view slides or widens as needed, until he and all of the guide are on the screen,
clear of the figures, the news and the controls. It goes back once he leaps. It makes room only for
what the guide shows, so it doesn't give away where a hidden leap ends.

All of that holds, and every button is whole, in any window that's at least as wide and as tall as
one of these, with a mouse or touch. In a smaller one, or with larger text, the game plays on but
parts of it may be hidden. A dialog that's taller than the window scrolls.

| The browser's font size | The smallest windows |
|-|-|
| Up to 16, which is the usual | 320 by 568, 480 by 320, or 667 by 280 |
| Up to 24 | 390 by 664, 720 by 480, or 1000 by 420 |

### Known quirks

- Holding Space through the last leap can skip the ending, since letting go presses its button. The
  best harvest is still kept.
- A double click on Leap can spend two jumps, if the first lands between the clicks.
- A fold's label counts only the stem's own seeds, and not those that he spills as he comes down.
- The ending can say "Your jumps ran out before you got home" though he had been home, if he stored
  nothing there.
- On a Russian keyboard layout, the D key does nothing, though its button works.
- Meadows has a sideways scroll bar that it doesn't need.
- Even aiming in a spare tab replaces the journey that another tab had kept, until that tab's next
  move or aim. If that tab is closed before its last leap has landed, the harvest is lost.
- One harvest can also be lost if two tabs stay within a few milliseconds of each other.
- A browser that crashes can lose its last minute of saves, which can undo staying.
- Where storage is full or forbidden, staying loses the harvest and brings up a notice, which can
  cover the controls until it's dismissed.

## What's proved, and what's only tested

The proofs cover the rules in any meadow, for moves that finish. They stop at geometry and motion,
which are in floats, and at the page. That a move never panics, and that every flight ends, are only
tested. Indexes and each plain `require` are checked at run time wherever they aren't proved.

### Proved

- **Thickness, height and load decide what a stem does,** and how much of a push it takes, by the
  numbers above. The heights that are worked out for the blue and the red agree with those. A
  thicker stem, a lower grip or a lighter load never turns a hold into a fold, or loses more push.
- **He's never left on a stem that can't bear him.** A folded stem stays folded, and he never
  perches on it. He crosses only from a bridge, which bears all that he picks, to another stem.
- **No seed is counted twice.** Each starts on just one stem, and those on stems, carried, fallen
  and stored always add up to the meadow's. A fallen or stored seed never moves, and he carries at
  most sixteen. What's stored starts at none, and grows only as he gets home, by what he carried.
- **Each move takes the seeds that it should.** A landing on a stem touches only its seeds, and a
  crossing only the bridge's. Neither loses any, except that a fold or a shake leaves none hanging.
  He picks just those in reach, or all of a bridge's, and stops short only for the reasons above.
  Soil, water, a stone and a drop each cost what they should, or as many as he has. The counts and
  the reason that a move hands to the news are right.
- **A journey has a score exactly when it has ended at home,** and that's what's stored and the
  jumps spent. He can stay, or is made to, exactly as above, and staying moves no seed and costs no
  jump. Away from home, a journey ends only with no jumps left, and no move changes one that has
  ended. The stars, and the seeds to the next, follow the numbers above. Of two harvests, the one
  that's chosen is at least as good as both.
- **He aims only from a perch that has settled,** with a jump left. Any landing, crossing or drop
  that leaves him on a stem counts as setting it swaying, and he waits only while it does, unless a
  reload skips that. A leap, a crossing or a drop does nothing until he's ready. A leap costs
  exactly one jump, and nothing else costs any.
- **A bookmark loses nothing.** That's the text that the browser keeps. It has a journey exactly
  while one is under way, reads back unchanged, and opens with the meadow, perch, jumps, seeds,
  folds, aim and side that his last move leaves, watched or not. That supposes that he's within the
  meadow's ends, and not above a stem's tip. No move goes differently because the stems have stopped
  swaying. A bookmark that's made after an ending opens afresh. Whatever text is opened, he carries
  at most sixteen, no seed is added or missing, and his perch stands and bears him.
- **The page writes a bookmark only after finding that it's up to date.** Nothing else writes to the
  browser's storage but entering a harvest and switching the sound.

### Only tested

- **The geometry and the motion are only tested.** That covers where a leap meets a stem or the
  ground, which stem a bridge touches, and that he keeps within the meadow and below a stem's tip.
  It also covers the push that's lost, the whip, the way that a fold throws him and lies after a
  reload, and that a stem sways until it's still, even on a slow screen or in a hidden tab.
- **Whole games are only tested.** The game makes the right move just once, he picks in the right
  order, and a leap lands as its label said. In each meadow, a full pack can be brought home without
  crossing, and the fourth star can be earned. The example above is a test too.
- **The page is only tested.** That includes its figures, words, colors, folds and stars, the
  warning that he's late, and that the pointer, keys and sliders wait. Generated keys and clicks
  never give up a journey unless the player agrees, and no key on "Drop a seed" spends a jump.
- **What the browser holds is only tested.** It has the right bookmark after each move, ending or
  giving up, with several tabs, when it's full, and after Back, where an old copy of the page
  changes nothing. It has each meadow's best harvest, which only a score can earn.
- **The view is only tested,** with one set of fonts. Chromium tries each limit above, and windows
  and font sizes from 12 up that are drawn from within them. The camera's own sums are tried for
  generated perches and aims on sixteen sizes of screen. The view moves smoothly, and leaves a held
  pull's aim alone. The figures hide no stem, and the label stays off the ring round his landing,
  though it can lie over a few dots.

Touch and contrast themes are tested with Chromium's emulation, and no real phone or pen has been
tried. Forbidden storage was tried only by hand, and the falling seeds, ants and snow only by eye.
Nobody has listened to the sounds.

## The code

    stet test --scripts  # needs Chromium
    stet prove

| In site/src | What it has |
|-|-|
| rules/ | This is the whole game, with no vars or views. Start at game.stet, and read the top of levels.stet before you change a meadow. |
| play.stet | It holds the game in progress. |
| keeping.stet, records.stet | They keep the bookmark and the best harvests in the browser. |
| keys.stet, focus.stet | They say what each key does, and who has the focus. |
| scene/, panels/ | They draw the meadow, and the controls and dialogs. |
| player.tests, rules/routes.tests | They have the steps and the routes that the tests share. |

The scripts in test/ drive the built site in Chromium, for what a page test can't do: Back's cache
of pages, a long press, the mouse's other buttons, the browser's font size and forced colors.

The page uses Stet's look, icons, dialog, tooltips and shortcuts. It leaves out toasts, since
there's news after every jump and they'd pile up over the meadow. It leaves out extra/zoomable,
since a drag and the arrow keys aim here, and the camera follows him by itself. The question about
giving up is an AlertDialog and not `dialog.confirm`, whose words couldn't keep up with a leap that
lands behind it.
