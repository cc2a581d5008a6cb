@import "stet/look";

@palette { color: #f3c969 }

:root {
  --night: #171b33;
  --dusk: #20254a;
  --cream: #fffaf0;
  --mist: #b4b9d9;
  --gold: #f3c969;
  --line: rgb(255 255 255 / 0.13);
  --font-heading: "Iowan Old Style", "Palatino Linotype", Georgia, serif;
  --radius: 10px;
}

body { margin: 0; background: var(--night) }

/* The stage takes all the room that the panel leaves. */
.game { display: grid; grid-template: 100dvh / minmax(0, 1fr) 340px; color: var(--cream); outline: none }
.stage { position: relative; overflow: hidden; background: #ececd2; user-select: none }
.canvases, .canvases canvas { position: absolute; inset: 0; width: 100%; height: 100% }

.panel { display: flex; flex-direction: column; gap: 18px; padding: 24px; overflow-y: auto; background: var(--night) }
.panel > * { flex: none; margin: 0 }
.panel h1 { font-size: 1.9rem; line-height: 1.08; font-weight: 600 }

@media (max-width: 900px) and (orientation: portrait) {
  .game { grid-template: min(138vw, 66svh) auto / minmax(0, 1fr) }
  .panel { gap: 14px; padding: 16px; overflow: visible }
  .panel h1 { font-size: 1.4rem }
}
