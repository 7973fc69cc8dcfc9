:root {
  --hexagon: polygon(50% 0, 100% 25%, 100% 75%, 50% 100%, 0 75%, 0 25%);
  --tile: color-mix(in oklab, var(--primary-text) 15%, var(--card));
}

/* A tile is a hexagon that's 1.155 times as tall as it's wide, and rows overlap by a quarter. */
.honeycomb { overflow-x: auto; container-type: inline-size }

.tiles {
  --width: clamp(3.6rem, 200cqw / var(--across), var(--widest-tile, 6.75rem));
  --height: calc(var(--width) * 1.155);
  position: relative;
  width: calc(var(--width) * var(--across) / 2);
  height: calc(var(--height) * (var(--down) * .75 + .25));
  margin-inline: auto;
}

.spot {
  position: absolute;
  left: calc(var(--width) * var(--x) / 2);
  top: calc(var(--height) * var(--y) * .75);
  width: var(--width);
  height: var(--height);
  padding: 2px;
  pointer-events: none;
}

.tile {
  all: unset;
  box-sizing: border-box;
  display: grid;
  place-content: center;
  width: 100%;
  height: 100%;
  padding-inline: 3%;
  clip-path: var(--hexagon);
  background: var(--tile);
  font-size: clamp(.6rem, var(--width) * .135, .85rem);
  line-height: 1.15;
  text-align: center;
  overflow-wrap: anywhere;
  pointer-events: auto;
  transition: background-color .12s;
}

button.tile { cursor: pointer }
button.tile:hover { background: color-mix(in oklab, var(--primary-text) 30%, var(--card)) }

/* The hexagon would clip an outline of its own, so the focus is drawn around its spot. */
.spot:has(:focus-visible) { z-index: 1; border-radius: 50%; outline: 2px solid var(--foreground) }

.tile.vacant { background: color-mix(in oklab, var(--muted) 50%, transparent); color: var(--muted-foreground) }

.tile b { font-size: 1.45em; font-variant-numeric: tabular-nums }
.tile.few { background: color-mix(in oklab, var(--caution) 30%, var(--background)) }

.tile.chosen, button.tile.chosen:hover { background: var(--primary); color: var(--primary-foreground) }
.tile.added, button.tile.added:hover { background: var(--offer); color: white }

.with-map { display: flex; gap: .75rem; align-items: center; padding-block: .2rem }
.mini-map { flex: none; width: 3.25rem; height: 2.75rem; fill: color-mix(in oklab, var(--primary-text) 22%, var(--card)) }
.mini-map .chosen { fill: var(--primary) }
.mini-map .added { fill: var(--offer) }

button.tile:disabled { cursor: default }
button.tile:disabled:not(.chosen, .added) { background: var(--tile) }

/* An exposed tile is ringed, so that its own color still says whether it was asked for. */
.spot:has(.exposed) { padding: 6px }
.spot:has(.exposed)::before { content: ""; position: absolute; inset: 0; clip-path: var(--hexagon); background: var(--danger-ring) }

.legend { display: flex; flex-wrap: wrap; gap: .25rem 1.25rem; justify-content: center; margin: 0; padding: 0; list-style: none; color: var(--muted-foreground); font-size: .8rem }
.legend li { display: flex; gap: .4rem; align-items: center; margin: 0 }
.legend li::before { content: ""; width: .8rem; height: .92rem; clip-path: var(--hexagon); background: var(--primary) }
.legend .added::before { background: var(--offer) }
.legend .exposed::before { background: var(--danger-ring) }
