@import "stet/look";

@palette { color: #f3c969 }

:root {
  --night: #171b33;
  --dusk: #20254a;
  --cream: #fffaf0;
  --mist: #b4b9d9;
  --gold: #f3c969;
  --line: rgb(255 255 255 / 0.13);
  --font-heading: "Iowan Old Style", "Palatino Linotype", Georgia, serif;
  --radius: 10px;
}

body { margin: 0; background: var(--night) }
h2 { font-family: var(--font-heading) }

/* The stage takes all the room that the panel leaves. */
.game { display: grid; grid-template: 100dvh / minmax(0, 1fr) 340px; color: var(--cream); outline: none }
.stage { position: relative; overflow: hidden; background: #ececd2; user-select: none }
.canvases, .canvases canvas { position: absolute; inset: 0; width: 100%; height: 100% }
.canvases.steering { cursor: crosshair; touch-action: none }
.canvases.making { cursor: grab; touch-action: none }
.canvases.making:active { cursor: grabbing }
#river { background: #10142b; animation: nightfall 0.6s }
@keyframes nightfall { from { opacity: 0 } }

.banner {
  position: absolute; top: 50%; left: 50%; translate: -50% -50%;
  margin: 0; padding: 0 0.55em; border-radius: 1em;
  font: 600 3.6rem / 1.6 var(--font-heading);
  background: rgb(23 27 51 / 0.85); pointer-events: none;
}

/* --roomy is 1, or 0 where the rules at the end of this file find that room is short. So a size
   that's written max(8px, 18px * var(--roomy)) is 18px, and 8px on a small screen. */
.panel { --roomy: 1 }
.panel { display: flex; flex-direction: column; gap: max(8px, 18px * var(--roomy)); padding: 24px; overflow-y: auto; background: var(--night) }
.panel > * { flex: none; margin: 0 }
.panel header { display: flex; align-items: center }
.panel header button { flex: none; color: var(--mist); background: none }
.panel h1 { flex: 1; margin: 0; font-size: 1.9rem; line-height: 1.08; font-weight: 600 }
.panel h1.compact { font-size: 1.1rem; color: var(--mist) }
.panel h2 { font-size: 1.6rem; line-height: 1.15; overflow-wrap: anywhere }
/* However tall its letters are, a name takes four lines at most. */
.course-title { max-height: 4.6em; overflow: clip; overflow-clip-margin: 0.1em }
.lede { font-size: 0.95rem; line-height: 1.5 }
.hint { font-size: 0.85rem; color: var(--mist) }
.start { min-height: 48px; font-size: 1.05rem; font-weight: 600; background: var(--gold); color: var(--night) }
.buttons { display: flex; flex-wrap: wrap; gap: 6px }
.buttons button { flex: 1; min-height: 40px; padding-inline: 8px; white-space: nowrap; background: var(--dusk); border-color: var(--line) }
.racing button { flex-basis: 40% }
.instant:enabled { touch-action: none }
.start:hover, .buttons button:hover { filter: brightness(1.12) }

.totals { display: grid; grid-template-columns: repeat(3, 1fr); gap: 6px; text-align: center }
.totals div {
  display: block; border-radius: var(--radius); background: var(--dusk);
  padding: max(3px, 10px * var(--roomy)) 0 max(3px, 8px * var(--roomy));
}
.totals dt { font-size: 0.8rem; color: var(--mist) }
.totals dd { margin: 0; font: 600 max(1.4rem, 2rem * var(--roomy)) / 1.15 var(--font-heading); font-variant-numeric: lining-nums tabular-nums }
.totals .home dd { color: var(--gold) }
.totals .astray dd { color: #ff9a8f }

.daylight { display: flex; align-items: center; gap: 10px; color: var(--gold) }
.daylight progress { flex: 1; min-width: 0 }
.daylight span { color: var(--mist); white-space: nowrap; font-variant-numeric: tabular-nums }

/* A remark is any sentence that the game addresses to the player. Some keep room for two lines. */
.remark {
  margin: 0; padding-left: 12px; border-left: 3px solid var(--line);
  font: italic max(0.95rem, 1.1rem * var(--roomy)) / 1.4 var(--font-heading);
}
.remark.urgent { border-color: #ff9a8f; color: #ffc4bd }
.advice, .placing-status, .broken-link { min-height: 2.8em }

/* Words that change in a race keep the room that their longest would take, so that nothing moves. */
[data-longest]::before { content: attr(data-longest); visibility: hidden }
.advice[data-longest]::before { float: left; width: 100%; margin-right: -100% }
.racing [data-longest]::before { display: block; height: 0 }

.panel .lofts { border: 0; background: none; --row-background: transparent }
.lofts :is(table, th, td) { background: none }
.lofts :is(th, td) { height: auto; padding: 6px 4px; border-color: var(--line) }
.lofts .zero { color: #858bb0 }
.swatch { display: inline-block; width: 10px; height: 10px; margin-right: 8px; border-radius: 50% }

.courses, .guest { display: grid; gap: 6px }
.guest p { margin: 0 }
button.choice { display: grid; grid-template-columns: 1fr auto; gap: 1px 8px; padding: 9px 12px; text-align: start; border: 1px solid var(--line); border-radius: var(--radius) }
button.choice:hover { background: var(--dusk) }
button.choice[aria-pressed="true"] { border-color: var(--gold); background: var(--dusk) }
.choice strong { font: 600 1.1rem / 1.3 var(--font-heading); overflow-wrap: anywhere }
.choice small { grid-column: 1 / -1; color: var(--mist) }
.choice .record { color: var(--cream) }

.maker-title { outline: none }
.pieces { display: grid; grid-template-columns: repeat(2, minmax(0, 1fr)); gap: 6px }
.pieces button { display: flex; gap: 0; align-items: center; min-height: 40px; padding: 0 8px; border: 1px solid var(--line); border-radius: var(--radius); white-space: nowrap }
.pieces button:hover { background: var(--dusk) }
.pieces button[aria-pressed="true"] { border-color: var(--gold); background: var(--dusk) }
.pieces .swatch { flex: none; margin-right: 5px }
.pieces small { margin-left: auto; font-size: 0.7rem; color: var(--mist); font-variant-numeric: tabular-nums }
.bearing { display: flex; align-items: center; gap: 6px }
.bearing span { flex: 1; font-size: 0.9rem }
.bearing button { flex: none; width: 40px; height: 40px; background: var(--dusk); border-color: var(--line) }
.buttons label { flex: 1; align-self: center }
.keeping { display: grid; gap: 12px }
.keeping input { background: var(--dusk) }
.not-saved { overflow-wrap: anywhere }
.keeping .start { background: var(--gold) }

.verdict { outline: none }
.verdict p { margin: 8px 0 0; color: var(--mist) }
.rosette { display: inline-flex; align-items: center; gap: 3px; padding: 0 8px 0 5px; border-radius: 1em; font-size: 0.8rem; font-weight: 600; color: var(--night); vertical-align: bottom }
.rosette-gold { background: var(--gold) }
.rosette-silver { background: #d5dae6 }
.rosette-bronze { background: #dda071 }

.game dialog { color: var(--cream); background: var(--night); overflow-wrap: anywhere }
.help h2 { font-size: 1.6rem; outline: none }
.help .start { width: 100% }
.help p { color: var(--mist) }
.help strong { color: var(--gold) }

/* On an upright phone, the panel goes below the map, and is always short of room. */
@media (max-width: 900px) and (orientation: portrait) {
  .game { grid-template: min(138vw, 66svh) auto / minmax(0, 1fr) }
  .panel { --roomy: 0; padding: 6px 16px 24px; overflow: visible }
  .panel h1, .panel h2 { font-size: 1.35rem }
  .course-title { display: none }
  .racing button { flex-basis: 0; padding-inline: 4px }

  /* The room that's kept for "Resume" comes out of the margins, and not out of the other buttons. */
  .in-race { padding-inline: calc(16px - 0.45rem) }
}

/* There, and in any low window, what's needed to fly a race comes first, so that it needs no scroll. */
@media (max-width: 900px) and (orientation: portrait), (max-height: 32rem) {
  .in-race { --roomy: 0; padding-top: 6px }
  .in-race :is(.totals, .racing, .daylight, .advice) { order: -1 }
}
