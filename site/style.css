@import "stet/look";

/* This is --brass, which the build needs as a number. */
@palette { color: #d9b060; gray: cool }

:root {
  --backdrop: #07080d; /* scene.stet paints the stage in this too, and index.html has it. */
  --panel: #0d0f18;
  --line: #20243a;
  --axis: #414962;
  --quiet: #9aa3bd;
  --cream: #f3e6c8;
  --brass: #d9b060;
  --lit: #3a3020;
  --on-lit: #ffd98a;
  --past: #8fc7ff;
  --sleeve: #62dcc4;
  --skin: #f59be4;
  --beyond: #ff6b5e1c;
  --font-heading: "Iowan Old Style", "Palatino Linotype", Palatino, Georgia, serif;
}

body { background: var(--backdrop) }

main {
  display: grid;
  grid-template: minmax(0, 1fr) / minmax(0, 1fr) 21rem;
  height: 100dvh;
  padding: 0;
  background: var(--backdrop);
}

/* The stage */

.theater {
  container-type: inline-size;
  display: grid;
  grid-template: auto var(--stage-height) auto auto auto / minmax(0, 1fr);
  background: var(--backdrop);
}

.theater > header {
  display: flex;
  flex-wrap: wrap;
  align-items: center;
  gap: 0.5rem 0.75rem;
  padding: 0.9rem 1.5rem 0;
}

h1 {
  margin: 0 auto 0 0;
  color: var(--cream);
  font-size: 1.6rem;
  font-weight: 400;
}

.playback { display: flex; gap: 0.15rem }
.playback [aria-pressed="true"] { background: var(--lit); color: var(--on-lit) }

#stage {
  width: 100%;
  height: 100%;
  cursor: move;
  touch-action: none;
  user-select: none;
}

#stage:focus-visible { outline-offset: -4px }
#stage.on-film.finger-wet { cursor: url(./wet-finger.svg) 14 14, pointer }
#stage.on-film.finger-dry { cursor: pointer }
#stage.on-hoop { cursor: grab }
#stage.on-hoop.holding { cursor: grabbing }

.caption {
  padding: 0.2rem 1rem 0;
  color: var(--quiet);
  text-align: center;
}

.caption strong {
  display: block;
  color: var(--cream);
  font: italic 400 1.3rem/1.35 var(--font-heading);
}

/* The heights of the stage, the notice and the caption. Under 60rem the panel is below them, and
   under 30rem the window is a phone's. */

.theater { --stage-height: minmax(0, 1fr) }
@media (max-width: 60rem) { .theater { --stage-height: min(100vw, 70svh) } }

/* A phone's stage is as low as it can be while its width still sets the film's size, plus 1.3rem
   for the rail's label. app.stet sets --view-aspect from camera.stet. */
@media (max-width: 30rem) { .theater { --stage-height: calc(100vw / var(--view-aspect) + 1.3rem) } }

/* The film can reach the stage's edge, so the notice has a row of its own. That's there even when
   it's empty, so that nothing moves. Whether it needs two lines goes by its own width, since the
   window's counts a scroll bar. */
.notice-row { height: 1.4rem }
@container (max-width: 38rem) { .notice-row { height: 2.1rem } .past p { width: 100% } }
@media (max-width: 30rem) { .notice-row { height: 2rem } }

/* The caption's is fixed, so that the stage doesn't change size when the words do. */
.caption { height: 3.5rem }
@media (max-width: 60rem) { .caption { height: 5.25rem } }
@media (max-width: 30rem) { .caption { height: 3.75rem } }

/* The timeline */

.past {
  display: flex;
  flex-wrap: wrap;
  place-content: center;
  column-gap: 0.75rem;
  height: 100%;
  background: var(--past);
  color: var(--backdrop);
  font-size: min(0.875rem, 4.2cqi);
  font-variant-numeric: tabular-nums;
  line-height: 1.15;
  text-align: center;
  white-space: nowrap;
}

.past p { margin: 0 }

.rewind {
  display: flex;
  flex-wrap: wrap;
  align-items: end;
  gap: 0.25rem 1rem;
  padding: 0 1.5rem 0.6rem;
}

.scrubber { display: flex; flex: 99 1 26rem; align-items: end; gap: 0.25rem; min-width: 0 }
.scrubber label { line-height: 1.75rem }
.track { position: relative; flex: 1; min-width: 0 }
.track input { display: block; width: 100%; height: 1.75rem; margin: 0 }
.ways { display: flex; flex: 1 1 auto; flex-wrap: wrap; justify-content: center; gap: 0.4rem }

/* Its width is fixed, so that the row doesn't wrap and resize the stage when its words change. */
.pinning { width: 6.5rem; padding-inline: 0 }

/* The thumb's middle stops half a rem short of each end, and a mark is centered on its frame. */
.marks {
  display: flex;
  align-items: end;
  height: 2.1rem;
  margin: -0.6rem -0.75rem 0;
  overflow: auto hidden;
  scrollbar-width: thin;
  contain: strict;
}

.mark { flex: 0 0 0; min-width: 2.5rem }
.mark:last-child { flex-basis: 2.5rem }

.mark button {
  display: block;
  width: 2.5rem;
  height: 1.5rem;
  border: 1px solid var(--backdrop);
  border-radius: 0.4rem;
  outline-offset: -2px;
  background: var(--line);
  color: var(--cream);
  font-size: 0.75rem;
  text-align: center;
}

.mark .snap { background: var(--lit); color: var(--on-lit) }
.mark .pin { border-radius: 0.75rem; background: var(--past); color: var(--backdrop); font-weight: 600 }
.ticks { position: absolute; inset: auto 0.5rem 0; height: 1.75rem; pointer-events: none; contain: size layout }
.ticks span { position: absolute; translate: -50% }
.tick { top: 0; width: 1px; height: 40%; background: var(--quiet) }

.break {
  inset-block: 15%;
  width: 9px;
  border-inline: 2px solid var(--cream);
  background: var(--backdrop);
  transform: skewX(-20deg);
}

/* One frame takes next to no room, so the breaks beside a pin stand clear of it. */
.break.before-pin { margin-left: -7px }
.break.after-pin { margin-left: 7px }

/* The panel */

aside {
  overflow-y: auto;
  border-inline-start: 1px solid var(--line);
  background: var(--panel);
}

aside section {
  display: grid;
  align-content: start;
  gap: 0.75rem;
  padding: 1.1rem 1.25rem;
}

aside section + section { border-top: 1px solid var(--line) }

.figures {
  display: grid;
  grid-template-columns: 1fr 1.1fr 0.8fr;
  gap: 0;
  margin-bottom: 0.25rem;
}

.figures dt {
  color: var(--quiet);
  font-size: 0.8rem;
}

.figures dd {
  color: var(--cream);
  font: 1.45rem var(--font-heading);
  font-variant-numeric: lining-nums tabular-nums;
  white-space: nowrap;
}

.slider {
  display: flex;
  flex-wrap: wrap;
  align-items: center;
  gap: 0.2rem 0.5rem;
}

.slider input { width: 100% }

.amount {
  margin-inline-start: auto;
  color: var(--quiet);
  font-variant-numeric: tabular-nums;
}

.state {
  padding: 0 0.5rem;
  border-radius: 1rem;
  background: color-mix(in srgb, currentColor 14%, transparent);
  font-size: 0.75rem;
}

.state-bare { color: var(--quiet) }
.state-capped { color: var(--skin) }
.state-joined { color: var(--sleeve) }

.pair {
  display: grid;
  grid-template-columns: 1fr 1fr;
  gap: 0.5rem;
}

.help { padding: 0.2rem 1.25rem; border: none; border-top: 1px solid var(--line) }
.help p { margin-bottom: 0.6rem; color: var(--quiet) }

/* The charts */

aside h2 {
  margin: 0;
  color: var(--cream);
  font: italic 400 1.05rem var(--font-heading);
  letter-spacing: 0;
}

.waist-chart { width: 100%; overflow: visible }
.waist-chart text { fill: var(--quiet); font-size: 11px }
.waist-chart circle { fill: white }
.axes { fill: none; stroke: var(--axis) }
.beyond { fill: var(--beyond) }
.curve { fill: none; stroke: var(--brass); stroke-width: 2 }
.trail { fill: none; stroke: var(--sleeve); stroke-width: 1.5; stroke-linejoin: round }

.color-chart {
  display: grid;
  grid-template-columns: 1.4rem minmax(0, 1fr);
  gap: 0.2rem 0.35rem;
  color: var(--quiet);
  font-size: 0.7rem;
  line-height: 1;
}

.angles { display: grid; align-content: space-between; text-align: end }
.thicknesses { display: grid; grid-column: 2; grid-template-columns: 1fr auto 1fr }
.thicknesses :last-child { text-align: end }
.colors { position: relative }
.colors canvas { display: block; width: 100%; height: 4.75rem; border-radius: 3px }

.ring {
  position: absolute;
  width: 14px;
  height: 14px;
  border: 2px solid white;
  border-radius: 50%;
  box-shadow: 0 0 0 1.5px black;
  translate: -50% -50%;
}

.reading { color: var(--quiet); font-size: 0.85rem; font-variant-numeric: tabular-nums }
.reading strong { color: var(--cream) }

/* Narrower windows */

@media (max-width: 72rem) {
  h1 { font-size: 1.25rem }
  .theater > header { padding-inline: 1rem }
}

/* The panel goes under the stage, and the whole page scrolls. */
@media (max-width: 60rem) {
  main {
    display: block;
    height: auto;
  }

  aside {
    display: grid;
    grid-template-columns: repeat(auto-fit, minmax(min(21rem, 100%), 1fr));
    border-inline-start: none;
    border-top: 1px solid var(--line);
  }
}

@container (max-width: 46rem) {
  .theater > header {
    display: grid;
    grid-template-columns: minmax(0, 1fr) auto;
    column-gap: 0.5rem;
  }

  .segmented { justify-self: start }
  .playback { justify-content: end }
}

/* On a phone, the stage stays put and the panel scrolls under it. */
@media (max-width: 30rem) {
  main {
    display: grid;
    grid-template: auto minmax(9rem, 1fr) / minmax(0, 1fr);
    height: 100dvh;
  }

  .theater > header { row-gap: 0.15rem; padding-top: 0.15rem }
  .theater > header > button, .air button { height: 2.25rem; min-height: 0 }
  .segmented button { height: 1.875rem; min-height: 0 }
  .theater > header > button, .segmented button { padding-inline: 0.6rem }
  .theater > header button, .scrubber, .slider, .air * { font-size: 0.875rem }
  .past { font-size: min(0.8rem, 4.2cqi) }
  .caption { margin: 0; padding: 0.15rem 0.5rem 0; font-size: 0.8rem; line-height: 1.2 }
  .caption strong { font-size: 1.15rem }
  .rewind { padding: 0 0.5rem 0.35rem }

  /* A second row would push the air buttons off the screen, so the words wrap instead. */
  .ways { display: grid; grid-template-columns: repeat(4, minmax(0, 1fr)); gap: 0.25rem }
  .ways button { width: auto; height: 2.25rem; padding: 0 0.2rem; line-height: 1.15; white-space: normal }

  aside { display: block }
  aside section { gap: 0.15rem; padding: 0.3rem 1rem }
  .figures { margin: 0; line-height: 1.15 }
  .figures dd { font-size: 1.2rem }

  .slider { display: grid; grid-template-columns: 4.6rem 3.4rem minmax(0, 1fr) 3.4rem; gap: 0.3rem }
  .slider label { font-size: inherit; white-space: nowrap }
  .slider input { grid-area: 1 / 3; height: 1.75rem }
  .slider #gap { grid-column: 2 / 4 }
  .state { padding: 0; text-align: center }
  .amount { grid-area: 1 / 4; white-space: nowrap }

  .air { grid-template-columns: auto minmax(0, 1fr); align-items: center; column-gap: 0.75rem }
  .air button { padding-inline: 0.25rem }
}

@media (max-width: 24rem) {
  .theater > header > .segmented svg { display: none }
}
