@import "stet/look";

@palette { color: #d9382f; gray: cool }

:root {
  color-scheme: dark;
  --font-heading: Georgia, "Liberation Serif", serif;
  --font-sans: system-ui, "Liberation Sans", sans-serif;
  --night: #0a161c; /* src/paint/brush.stet has this as well. */
  --raised: #13262f;
  --cream: #f3ead6;
}

body, main {
  background: var(--night);
  color: var(--cream);
}

/* src/paint/brush.stet has these two colors as well. */
.beekeepers { --convention: #ffc233 }
.magicians { --convention: #b98cff }
:is(b, span):is(.beekeepers, .magicians) { color: var(--convention) }

main {
  display: grid;
  grid-template-columns: 19.5rem 1fr;
  height: 100dvh;
}

.panel {
  display: flex;
  flex-direction: column;
  justify-content: safe center;
  gap: 1rem;
  padding: 1rem 0.75rem 1rem 1.5rem;
  overflow: hidden auto;
}

.panel > * { flex: none }
.panel :is(h1, h2, p, ul, ol, dl, dd) { margin: 0 }

/* In a short window the panel scrolls, and its buttons stay in view. */
.choices { position: sticky; bottom: 0; display: grid; gap: 0.5rem; background: var(--night) }
.choices[inert] button { opacity: 0.4 }
.choices .primary { min-height: 2.75rem; font-size: 1rem }

.stage {
  container-type: size;
  display: grid;
  place-items: center;
  margin: 0.5rem;
}

canvas {
  width: min(100cqw, 100cqh * 44 / 26);
  height: min(100cqh, 100cqw * 26 / 44);
}

@container (orientation: portrait) {
  canvas {
    width: min(100cqw, 100cqh * 26 / 44);
    height: min(100cqh, 100cqw * 44 / 26);
  }
}

/* The run sheet's height changes, and the badge mustn't move under a finger. */
:is(.is-playing, .is-paused) .panel { justify-content: start; padding-top: max(1rem, 50dvh - 23rem) }

.is-playing { user-select: none }
.is-playing canvas { cursor: crosshair; touch-action: none }

/* The briefing */

.is-briefing h1 { font-size: 2.4rem; line-height: 1.05 }
.is-briefing h1 span { display: block }
.is-briefing .choices { grid-template-columns: 1fr auto; align-items: center }

.instructions { display: grid; gap: 0.6rem; padding: 0; font-size: 0.85rem }
.instructions li { display: grid; grid-template-columns: 1.75rem 1fr; margin: 0 }
.instructions svg { margin-top: 0.15rem; color: #c79a5b; font-size: 1.1rem }

/* A laptop's window has room for the best score only if the rest closes up. */
@media (orientation: landscape) and (max-height: 54rem) {
  .is-briefing .panel { gap: 0.6rem }
  .is-briefing h1 { font-size: 2rem }
  .instructions { gap: 0.4rem }
}

.day-picker {
  display: grid;
  gap: 0.75rem;
  padding: 0.25rem 0.9rem 0.9rem;
  border-radius: 0.75rem;
  background: var(--raised);
  font-size: 0.85rem;
}

.day-picker [role="tabpanel"] { display: grid; gap: 0.2rem; margin: 0; padding: 0 }
.day-picker [role="tablist"] { justify-content: space-between; gap: 0 }
.day-picker [role="tab"] { padding-inline: 0.1rem }
.day-picker h2 { font-size: 1.2rem }

/* The season. Each mark has a shape of its own, as well as a color. */

.season { display: grid; gap: 0.3rem; margin-bottom: 0.3rem }
.season .is-unplayed { --mark: var(--muted-foreground) }
.season .is-played { --mark: #ff8d82 }
.season .is-won { --mark: #6ee7a0 }
.season .is-ovation { --mark: #ffc233 }
.season svg { width: 0.8rem; height: 0.8rem; color: var(--mark); stroke-width: 3 }
.season .is-ovation svg { fill: currentColor }

.bookings { display: grid; grid-template-columns: repeat(10, minmax(0, 1fr)); gap: 1px }

.bookings label {
  position: relative;
  display: flex;
  flex-direction: column;
  justify-content: center;
  align-items: center;
  gap: 0;
  height: 2.1rem;
  margin: 0;
  border-radius: 0.3rem;
  background: var(--night);
  font-size: 0.8rem;
  line-height: 1.2;
}

.bookings label:has(:checked) { --mark: var(--night); background: var(--cream); color: var(--night) }
.bookings label:has(:focus-visible) { z-index: 1; outline: 2px solid #f0483e; outline-offset: 1px }
.bookings input { position: absolute; inset: 0; width: 100%; height: 100%; margin: 0; opacity: 0; cursor: pointer }

.marks { display: flex; flex-wrap: wrap; justify-content: space-between; column-gap: 0.5rem; padding: 0; font-size: 0.7rem }
.marks li { display: flex; align-items: center; gap: 0.15rem; margin: 0; color: var(--muted-foreground) }

/* A score may take two lines, and the bookings mustn't move as one is chosen. */
@media (orientation: landscape) {
  .season ~ .best { min-height: 2lh }
}

/* Where room is short the instructions go last, so that the whole season is seen together. */
@media (orientation: portrait), (max-height: 49rem), (pointer: coarse) {
  .panel:has(.season) > :is(p, .instructions) { order: 1 }
}

/* A finger needs more room than a mouse. */
@media (orientation: portrait), (max-height: 32rem), (pointer: coarse) {
  .bookings { grid-template-columns: repeat(6, minmax(0, 1fr)); gap: 2px }
  .bookings label { height: 2.75rem }
}

/* The desk */

.clock { display: flex; align-items: center }
.clock h1 { flex: 1; font-size: 1.25rem; white-space: nowrap }
.clock time { display: block; font-weight: normal; font-variant-numeric: lining-nums tabular-nums }
.clock button { touch-action: none }

.go-back { gap: 0.1rem }
.go-back span { font-size: 0.8rem; font-weight: bold; font-variant-numeric: tabular-nums }

.lanyard { display: block; width: 100%; padding: 0; perspective: 40rem; touch-action: none }

.name-tag {
  display: grid;
  grid-template-columns: auto 1fr;
  align-items: center;
  column-gap: 1rem;
  padding: 0.7rem 1.1rem;
  border-radius: 0.75rem;
  background: var(--convention);
  color: #1d1407;
  text-align: left;
}

.name-tag svg { grid-row: span 3; width: 2.75rem; height: 2.75rem }
.name-tag small { color: inherit }
.name-tag strong { font: bold 1.9rem / 1.15 var(--font-heading) }

@media (prefers-reduced-motion: no-preference) {
  .name-tag { animation: turn-over 180ms ease-out }
}

@keyframes turn-over {
  from { transform: rotateX(80deg) }
}

.coach { font-size: 0.85rem; text-align: center; white-space: nowrap }
.coach.riding, .reached .result { color: #6ee7a0 }
.coach:is(.swept_away, .held_up), .missed .result { color: #ff8d82 }

.head-count { display: grid; grid-template-columns: repeat(3, 1fr); text-align: center }
.head-count div { display: flex; flex-direction: column-reverse; position: relative }
.head-count div + div::before { content: "+"; position: absolute; top: 0.3rem; left: -0.3rem }
.head-count div:last-child::before { content: "=" }
.head-count dt { margin: 0; color: var(--muted-foreground); font-size: 0.75rem }
.head-count dd { font-size: 1.3rem; font-weight: bold; font-variant-numeric: tabular-nums }

/* The run sheet */

.run-sheet { padding: 0; font-size: 0.85rem }

.run-sheet li {
  display: grid;
  grid-template-columns: auto 1fr auto;
  align-items: center;
  gap: 0.5rem;
  margin: 0;
  padding: 0.25rem 0.5rem;
  border-radius: 0.5rem;
  color: var(--muted-foreground);
  line-height: 1.3;
}

.run-sheet li.next {
  padding-block: 0.5rem;
  background: var(--raised);
  box-shadow: inset 0 0 0 1px var(--convention);
  color: var(--cream);
}

.run-sheet .result { font-weight: bold; font-variant-numeric: tabular-nums; white-space: nowrap }
.run-sheet .next .result { font-size: 1.1rem }

.run-sheet .order {
  width: 1.35rem;
  border-radius: 50%;
  background: var(--convention);
  color: var(--night);
  font: bold 0.75rem / 1.35rem var(--font-sans);
  text-align: center;
}

/* The closing diagram */

.is-closing h1 { outline: none; font-size: 1.9rem; line-height: 1.1 }
.panel .score { margin-top: 0.4rem }
.par, .best { color: #d8b47c; font-size: 0.85rem }

.diagram {
  display: grid;
  grid-template: auto 1fr auto / minmax(0, 1fr);
  align-self: center;
  height: min(100%, max(26rem, (100vw - 22.5rem) * 26 / 44 + 8.5rem));
  min-width: 0;
  margin: 0;
  padding: 0.5rem 1rem;
}

/* A row of tabs has no scrollbar, so they close up to stay in view. */
.diagram header { display: flex; flex-wrap: wrap-reverse; align-items: center; gap: 0 0.5rem; margin-inline: 0.5rem }
.diagram header > button { flex: none; margin-inline-start: auto }
.diagram [role="tablist"] { flex: 1 1 auto; gap: 0; min-width: 0; max-width: 32rem }
.diagram [role="tab"] { flex: 1 0 auto; justify-content: center; padding-inline: 0.25rem }
.diagram .stage { padding: 0 }
.diagram canvas { border-radius: 0.5rem }
.diagram figcaption { margin: 0; font-size: 0.85rem; text-align: center }
.distances { margin: 0 0 0.3rem; color: var(--cream) }
.distances b { white-space: nowrap }

.legend { display: flex; flex-wrap: wrap; justify-content: center; gap: 0.2rem 1.2rem; margin: 0; padding: 0 }
.legend li { display: flex; align-items: center; gap: 0.4rem; margin: 0 }
.legend i { width: 0.9rem; height: 0.9rem; border-radius: 1rem }
.legend .key-route { width: 1.8rem; height: 0.3rem; background: linear-gradient(90deg, #ffc233 50%, #b98cff 0) }
.legend .key-flip { width: 0.55rem; height: 0.55rem; background: white }
.legend .key-reached { background: #17794a }
.legend .key-missed { border: 2px solid #c22f26; background: white }

.legend .key-flow {
  width: 1.5rem;
  border-radius: 0;
  background: repeating-linear-gradient(var(--convention) 0 1px, transparent 0 3px);
}

/* A phone on its side */

@media (max-height: 32rem) {
  main { grid-template-columns: 15.5rem 1fr }
  .panel { gap: 0.6rem; padding-inline: 0.75rem 0.25rem }
  .clock h1 { font-size: 0.95rem }
  .name-tag strong { font-size: 1.4rem }
  .coach { min-height: 2lh; white-space: normal }
  main:not(.is-closing) .run-sheet li:not(.next) { display: none }
  :is(.is-briefing, .is-closing) h1 { font-size: 1.4rem }
  .is-briefing .panel { font-size: 0.85rem }
  .day-picker { padding-inline: 0.5rem }
  .day-picker [role="tab"] { font-size: 0.75rem }
  .panel:has(.season) > h1 { order: 1 }
  .bookings label { height: 2.1rem }
  .marks { display: grid; grid-template-columns: 1fr 1fr }
  .choices { box-shadow: 0 0.5rem 0 0.75rem var(--night) }
  dialog { width: 34rem; padding-block: 0.75rem }
  dialog :is(header, p, dl, footer) { margin-block: 0.25rem }
  .diagram { padding: 0.25rem }
  .diagram figcaption { font-size: 0.7rem }
}

/* A phone or a tablet that's upright */

@media (orientation: portrait) {
  main { grid-template-columns: minmax(0, 1fr) }
  .stage { margin: 0 }

  :is(.is-briefing, .is-closing) { height: auto; min-height: 100dvh; align-content: center }
  :is(.is-briefing, .is-closing) .panel { width: min(100%, 34rem); margin-inline: auto; padding: 0.75rem 1rem }
  .is-briefing .stage { order: -1; aspect-ratio: 44 / 26 }
  .is-briefing .panel { gap: 0.75rem; padding-top: 0; font-size: 0.9rem }
  .is-briefing h1 { font-size: 1.6rem }
  .is-briefing h1 span { display: inline }

  :is(.is-playing, .is-paused) {
    grid-template: "clock count" auto "next next" auto "stage stage" 1fr "coach coach" auto "badge badge" auto / auto minmax(0, 1fr);
    gap: 0.25rem;
    padding: 0.4rem 0.5rem;
  }

  :is(.is-playing, .is-paused) .panel { display: contents }
  :is(.is-playing, .is-paused) .stage { grid-area: stage }
  :is(.is-playing, .is-paused) .run-sheet { grid-area: next; min-height: 3.25rem }
  :is(.is-playing, .is-paused) .run-sheet li:not(.next) { display: none }
  .clock { grid-area: clock }
  .clock h1 { width: 4.75rem; font-size: 0.95rem }
  .head-count { grid-area: count; align-self: center; white-space: nowrap }
  .head-count dd { font-size: 1rem }
  .head-count dt { font-size: 0.65rem }
  .head-count div + div::before { top: 0; font-size: 0.85rem; line-height: 1.5rem }
  .coach { grid-area: coach }
  .lanyard { grid-area: badge }
  .name-tag { grid-template-columns: auto 11rem; justify-content: center; padding-block: 0.3rem }
  .name-tag strong { font-size: 1.4rem }

  .diagram { height: min(100dvh, 100vw * 44 / 26 + 9rem); padding: 0.5rem; gap: 0.5rem }
  .diagram header { margin: 0 }
  .diagram header > button { flex: 1 }
  .diagram [role="tablist"] { flex-basis: 100%; max-width: none }
  dialog footer { flex-direction: column-reverse; align-items: stretch }
}

/* On the narrowest phones, the head count has no room beside the three buttons. */
@media (orientation: portrait) and (max-width: 23rem) {
  :is(.is-playing, .is-paused) {
    grid-template: "clock" auto "count" auto "next" auto "stage" 1fr "coach" auto "badge" auto / minmax(0, 1fr);
  }

  .head-count div { flex-direction: row-reverse; justify-content: center; align-items: baseline; gap: 0.25rem }
  .head-count dd { font-size: 0.85rem; line-height: 1.5rem }
}
