@import "stet/look";

@palette { color: #3f7d2c; gray: warm }

:root {
  --font-heading: "Iowan Old Style", Palatino, Georgia, serif;
  --radius: 12px;
  --gold: #ffc93c;
  --cream: #fff8e6;
  --bends: #5aa53a;
  --bridges: #35b5e0;
  --folds: #e0462f;
  --ant: #4a150c;
}

.game { position: fixed; inset: 0; overflow: hidden; user-select: none }

dialog { background: var(--cream); pointer-events: auto }
dialog::backdrop { background: #14200f55; backdrop-filter: none }
dialog h2 { font: 700 1.8rem var(--font-heading) }

/* Each meadow has its own light. */
.morning {
  --sky-top: #8fcfe6; --sky-low: #fbf3d0; --sun: #fffbe0; --cloud: #ffffffa0;
  --far-hills: #c8e0cc; --near-hills: #bad8ae; --far-grass: #a9cd92; --near-grass: #8cba70;
  --turf: #4c8a37; --soil: #43301f; --stone: #a8a69b; --water: #62b8dc; --petals: #fffdf0;
  --outline: #27481c; --awns: #8d7a35; --limbs: #2f4a1d; --ink: #22361b;
}

.evening {
  --sky-top: #d99aa8; --sky-low: #ffdf9e; --sun: #fff3c9; --cloud: #ffe6d080;
  --far-hills: #e9b890; --near-hills: #dcae7a; --far-grass: #c9a463; --near-grass: #a78f4b;
  --turf: #66722c; --soil: #3d251c; --stone: #ad9789; --water: #6fa6c9; --petals: #fbe0e6;
  --outline: #38391a; --awns: #7a5523; --limbs: #33401a; --ink: #3d2118;
}

.night {
  --sky-top: #111a3c; --sky-low: #3f5588; --sun: #eef3ff; --cloud: #ffffff12;
  --far-hills: #344877; --near-hills: #2c4069; --far-grass: #26405d; --near-grass: #1f3b4f;
  --turf: #2f6459; --soil: #191724; --stone: #69748c; --water: #4a7fc0; --petals: #8297c8;
  --outline: #0e2226; --awns: #c4d6ea; --limbs: #b9de4a; --ink: #f2f6ff; --ant: #d9805f;
}
