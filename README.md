# Grasshopper on Bending Stems

The grasshopper has left the harvest late. He has 30 jumps to cross a meadow, picking seeds from
stems that bend under him and whip away when he leaps. Every seed makes him heavier. Eight will
last the winter, twelve earn a second star, and a full pack of sixteen earns a third. There are
three meadows, and in each you can see less of a leap before you make it.

It's a page of HTML and SVG, written in Stet. Stet's pages are experimental, and this one has only
been tried in Chromium.

    stet run     # serves it, and prints the address
    stet test    # needs Node 22.15 or later, and Chromium
    stet prove

## Playing

Press anywhere, pull back and let go. Or use the sliders, or the arrow keys and Space.

- **Green** holds him. He picks the seeds in reach, unless one more would fold his perch. A landing
  in the top third shakes the rest down to the ants, unless his new load bows the stem.
- **Blue** bows into a bridge. If it touches a stem that will bear him, he can cross (C) without
  spending a jump, and picks the bridge's seeds on the way.
- **Dotted red** folds for good, and drops him and its seeds. The red creeps down as his load grows.
  Dropping a seed (D) is free, but the ants get it.
- Landing on soil spills one seed, and in water three. Stones are safe.

Getting home ends the journey, even on the last jump. The browser keeps each meadow's best harvest
and whether the sound is on, but not a journey that's under way.

## The rules, and how they're checked

**Thickness, landing height and load decide whether a stem bends or folds.** It holds while
(10 + seeds) × height ≤ 400 × thickness², in millimeters.

- Proved: a landing folds a stem exactly when it wouldn't hold, and he's never left on one that
  can't bear his load. A thicker stem, a lower grip or a lighter load never turns a hold into a
  fold, or loses more of his push. A stem takes from 5% to 35% of a push. The heights that are
  worked out for the blue and the red agree with the rule.
- Only tested: the numbers in that formula, where a leap meets a stem, that the leap is slowed by
  what the stem takes, the whip, and that the colors are drawn at those heights.

**Each seed is on a stem, carried, fallen or stored, and is never counted twice.**

- Proved: the four counts always add up to the seeds that the meadow began with. None of the ledger's
  operations moves a fallen or stored seed. He carries at most sixteen. Nothing is stored until he's
  home, and then just as many as he carried.
- Only tested: which seeds a move picks or loses, that no two stems share a seed, and the figures
  and seeds that the page shows.

**Aiming begins only after the perch has settled.**

- Proved: the game is never ready to aim while his stem counts as swaying, while he's in the air or
  at home, or with no jumps left. A leap does nothing unless the game is ready to aim, and
  then it costs exactly one jump.
- Only tested: that a stem counts as swaying until it's really still, that it does come to rest,
  and that the pointer, keys and sliders wait for it.

It's also tested, by a search, that a full pack can be brought home in each meadow, and on generated
moves, that a leap does what its forecast said. The falling seeds, ants and snow were checked only
by eye, and nobody has listened to the sounds.

## The code

In site/src, rules/ is the whole game, with no vars or views. play.stet holds the game in progress,
scene/ draws it, and panels/ has the controls and dialogs.

The page uses Stet's look, icons, dialog, tooltips and shortcuts. It leaves out toasts, since there's
news after every jump and they'd pile up over the meadow. It leaves out extra/zoomable, since a drag
and the arrow keys aim here, and the camera follows him by itself.
