@import "stet/look";
@palette { color: #f2b84b; gray: cool }

:root { color-scheme: dark; --font-heading: "Iowan Old Style", Palatino, Georgia, serif; }
html, body { margin: 0; height: 100%; background: #05060f; }
main {
  /* The sky's buttons get their sizes from Stet's look. The timeline's three are largest on a touch
     screen, so that's what is allowed for. The three that zoom keep 0.5rem from the sky's edge. */
  --timeline-button: 2.75rem;
  --zoom-button: 2rem;
  --button-gap: 0.25rem;
  --timeline-buttons: calc(3 * var(--timeline-button) + 2 * var(--button-gap));
  --zoom-buttons: calc(3 * var(--zoom-button) + 2 * var(--button-gap) + 0.5rem);

  /* The bar in a row of its own, a gap, the buttons and the margin under them. */
  --two-row-timeline: calc(2rem + var(--button-gap) + var(--timeline-button) + 0.5rem);

  /* The desk always leaves the sky room for a margin, and both sets of buttons 0.75rem apart. */
  --least-sky: calc(1rem + var(--timeline-buttons) + 0.75rem + var(--zoom-buttons));
  --desk-width: min(clamp(24rem, min(36vw, 64vh), 44rem), 100vw - var(--least-sky));

  display: grid; grid-template-columns: minmax(0, 1fr) var(--desk-width); height: 100dvh; color: #e9e6f2;
}
button:not(.primary, .danger, :hover, [aria-pressed="true"]) { background: #1f2344; }
canvas { position: absolute; inset: 0; width: 100%; height: 100%; touch-action: none; }

.sky { position: relative; height: 100%; overflow: hidden; }
.sky canvas:focus-visible { outline-offset: -3px; }
/* In a short sky the notice begins 5.75rem above the timeline, which is room for it and the cake. */
.sky .alert { position: absolute; inset: min(45%, 100% - var(--two-row-timeline) - 5.75rem) 1rem auto; }
.sky > header { position: absolute; inset: 0 0 auto; padding: 1.1rem 1.4rem 2.5rem; background: linear-gradient(#05060fcc, #05060f88 45%, transparent); pointer-events: none; text-shadow: 0 0 8px #05060f; }
.sky h1 { margin: 0; font: italic 1.7rem/1.2 var(--font-heading); color: #f6ecd6; }
.sky time { font-variant-numeric: tabular-nums; letter-spacing: 0.08em; text-transform: uppercase; color: #aeb4d4; }
.sky .track { position: absolute; top: 1.2rem; right: 1rem; }
.label {
  position: absolute; top: 0; left: 0; transform: translateX(-50%); pointer-events: none; user-select: none;
  font: italic 0.85rem var(--font-heading); color: #e4e2f4; text-shadow: 0 0 3px #000, 0 0 7px #000;
  transition: color 0.5s, text-shadow 0.5s;
}
.label.faded { color: transparent; text-shadow: none; }

.desk {
  display: flex; flex-direction: column; gap: 0.75rem; padding: 1.1rem 1.2rem; overflow: hidden auto;
  background: #0d0f1f; border-left: 1px solid #23274a;
}
.desk h2 { margin: 0; font: italic 1.35rem/1.3 var(--font-heading); color: #f6ecd6; }
.desk p { margin: 0; }
.desk > header { display: flex; gap: 0.4rem; align-items: start; }
.desk hgroup { flex: 1; }
.desk hgroup p { color: #aeb4d4; }
.desk b { color: #f8cf6d; font-weight: 600; }

.counts { display: grid; grid-template-columns: repeat(4, 1fr); gap: 0.5rem; margin: 0; }
.counts div { display: flex; flex-direction: column-reverse; padding-left: 0.55rem; border-left: 2px solid var(--tone); }
.counts dt { font-size: 0.7rem; letter-spacing: 0.08em; text-transform: uppercase; color: #aeb4d4; }
.counts dd { margin: 0; font-size: 1.15rem; line-height: 1.2; font-variant-numeric: tabular-nums; }
.flying { --tone: #3c9cf5; }
.delivered { --tone: #fff; }
.crashed { --tone: #d9483b; }
.lost { --tone: #5d6288; }

.chart { display: grid; grid-template-columns: auto minmax(0, 1fr); gap: 0.2rem; margin: 0; font-size: 0.75rem; color: #aeb4d4; }
/* lasso.stet has this shape too, so that its circles are round. */
.plot { position: relative; aspect-ratio: 7 / 5; outline: 1px solid #2c3159; cursor: crosshair; }
.axis { display: flex; justify-content: space-between; white-space: nowrap; font-variant-numeric: tabular-nums; }
.speeds { writing-mode: vertical-rl; rotate: 180deg; }
.dates, .chart figcaption { grid-column: 2; }
.chart figcaption { margin: 0; font-size: inherit; line-height: 1.35; }
.chart figcaption p { display: flex; flex-wrap: wrap; gap: 0 0.7rem; }
.chart figcaption p:not(.timings) > :first-child { margin-right: auto; }
/* It keeps its room, so that the list doesn't move under the pointer that chooses a row. */
.choice.idle { visibility: hidden; }
.key i { display: inline-block; width: 0.8em; height: 0.8em; margin-right: 0.3em; }
.run { display: flex; height: 0.6em; margin: 1px 0; }
.run i { flex: 1; }
.chart figcaption .timings { gap: 0; margin-bottom: 0.15rem; font-size: 0.65rem; }
.timings span { display: flex; justify-content: center; flex: 1; min-width: 0; white-space: nowrap; }
.plot svg { position: absolute; inset: 0; width: 100%; height: 100%; pointer-events: none; }
.plot polyline { fill: #fff2; stroke: #fff; stroke-width: 2px; stroke-linejoin: round; fill-rule: nonzero; vector-effect: non-scaling-stroke; }
.pin { position: absolute; width: 13px; height: 13px; translate: -50% -50%; border: 1.5px solid #fff; border-radius: 50%; box-shadow: 0 0 0 1px #0009; pointer-events: none; }

.ways { flex: none; height: 10.5rem; font-size: 0.78rem; scrollbar-width: thin; }
.ways table { min-width: 0; font-size: inherit; }
.ways tr { --row-background: #0d0f1f; height: auto; }
.ways :is(th, td) { height: auto; padding: 0.25rem 0.3rem; border-color: #23274a; font-size: inherit; }
.ways button.plain { font: inherit; text-align: left; background: none; }
.ways tr:has(:hover) { --row-background: #1f2344; }
.ways tr:has([aria-pressed="true"]) { --row-background: #3d3113; }
.ways tr:has([aria-pressed="true"]) :is(td, button) { color: #f8cf6d; }
.ways .table-message { min-height: 0; padding: 0.6rem; color: #aeb4d4; }
.ways .table-message svg { display: none; }
.ways .table-message * { font: inherit; color: inherit; }
.kept { float: left; color: #f8cf6d; }
.ways th { color: #aeb4d4; background: #0d0f1f; }

.tray { display: grid; gap: 0.75rem; }
.envelope {
  padding: 0.5rem 0.8rem; rotate: -0.8deg; color: #33293a; background: #f3ead6;
  border: 5px solid; border-image: repeating-linear-gradient(-45deg, #c8453a 0 9px, #f3ead6 0 16px, #34579f 0 25px, #f3ead6 0 32px) 5;
}
.envelope .posted { font: 0.72rem ui-monospace, monospace; color: #655a66; }
.envelope .news { font: italic 1.05rem var(--font-heading); }
/* It keeps room for the first postmark, so that the envelope doesn't jump when that comes. */
.envelope ol { display: flex; flex-wrap: wrap; gap: 0.2rem; min-height: 4.1rem; margin: 0.4rem 0; padding: 0; list-style: none; }
.envelope li {
  display: grid; place-content: center; width: 4.1rem; height: 4.1rem; margin: 0; border: 3px double; border-radius: 50%;
  font: 0.64rem/1.15 ui-monospace, monospace; text-align: center; text-transform: uppercase; rotate: -9deg;
}
.envelope li:nth-child(2n) { rotate: 11deg; }
.envelope li:nth-child(3n) { rotate: -3deg; }
.envelope .mercury { color: #655c55; }
.envelope .venus { color: #6f6f00; }
.envelope .earth { color: #1769b5; }
.envelope .mars { color: #bd2a20; }
.envelope .jupiter { color: #a85500; }
.envelope .saturn { color: #b0287f; }
.envelope .uranus { color: #087a4e; }
.envelope .neptune { color: #3d38b8; }
@keyframes stamp { from { scale: 1.7; opacity: 0; } }
@media (prefers-reduced-motion: no-preference) { .envelope li { animation: stamp 0.18s ease-in; } }

.advice { color: #d5d8ee; }
.advice .reply { margin-bottom: 0.2rem; font: italic 1.1rem/1.25 var(--font-heading); color: #f8cf6d; }

/* It stops 1.5rem short of the buttons that zoom. */
.timeline { position: absolute; inset: auto calc(var(--zoom-buttons) + 1.5rem) 0.5rem 1rem; display: flex; align-items: center; gap: var(--button-gap); }
.timeline [aria-pressed="true"] { color: #201600; background: #f2b84b; }
.bar { position: relative; flex: 1; height: 32px; margin: 0 0.4rem 0 0.8rem; cursor: pointer; touch-action: none; user-select: none; }
/* A press that just misses an end still goes to it. */
.bar::before { content: ""; position: absolute; inset: 0 -6px; }
.bar .line { position: absolute; inset: calc(50% - 1.5px) 0; background: #ffffff26; }
.bar .line div { height: 100%; background: #e9e6f2; }
.bar .handle { position: absolute; top: 50%; width: 12px; height: 12px; translate: -50% -50%; border-radius: 50%; background: #e9e6f2; box-shadow: 0 0 0 1px #0009; }
.bar:focus-visible { outline: none; }
.bar:focus-visible .handle { outline: 2px solid #f2b84b; outline-offset: 2px; }
/* It takes presses from its sides and above, and leaves those on the line to the line. */
.bar .cake { position: absolute; bottom: calc(50% + 6px); display: flex; padding: 6px 3px 0; translate: -50%; font-size: 1.15rem; color: #f8cf6d; }

.album { width: min(54rem, 100vw - 1.5rem); max-width: none; background: #14172e; }
.album section { margin: 0.8rem 0; padding-top: 0.6rem; border-top: 1px solid #23274a; }
.album section header { display: flex; gap: 0.8rem; align-items: baseline; color: #aeb4d4; }
.album h3 { margin: 0; font: italic 1.2rem var(--font-heading); }
.album h3 button.link { font: inherit; background: none; }
.album ul { display: grid; grid-template-columns: repeat(auto-fill, minmax(min(24rem, 100%), 1fr)); gap: 0 1rem; margin: 0; padding: 0; list-style: none; }
.album ul > li { position: relative; margin: 0.7rem 0 0; }
.album ul > li:hover .envelope { rotate: 0deg; }
.album li > button.plain { position: absolute; inset: 0; width: 100%; background: none; outline-offset: 4px; }

.help { width: min(40rem, 100vw - 1.5rem); max-width: none; background: #14172e; }
.help h2 { outline: none; }
.desk .help p, .help dl { margin: 0.8rem 0; color: inherit; }

/* ## Layouts

   Each window has one of five. The rules above give the plain one. No window is both wide and
   narrow, and a block that's inside another adds to it.

   Layout     Window                            Such as       Blocks
   Wide       from 66rem by 36rem               1100 by 720   wide
   Plain      any other that's over 57rem wide  1024 by 768   none
   Narrow     over 46rem wide, up to 57rem      844 by 390    narrow
   Sideways   up to 46rem wide, landscape       667 by 375    narrow, phone, sideways, small print
   Upright    up to 46rem wide, portrait        390 by 800    narrow, phone, upright
                                                360 by 640    those, and small print up to 23rem */

/* Wide: the advice and the envelope lie under the sky, and leave the desk to the list. */
@media (min-width: 66rem) and (min-height: 36rem) {
  main { --tray-height: 9.75rem; }
  .sky { height: calc(100% - var(--tray-height)); }
  .tray {
    position: fixed; inset: auto var(--desk-width) 0 0; grid-template: minmax(0, 1fr) / minmax(0, 1fr) minmax(24rem, max-content); align-items: center;
    height: var(--tray-height); padding: 0.45rem 1rem; background: #0d0f1f; border-top: 1px solid #23274a;
  }
  .tray .advice { max-height: 100%; overflow-y: auto; }
  .tray ol { align-items: center; }
  .tray ol:has(li:nth-child(6)) li { zoom: 0.78; }
  .ways { flex: 1 0 6rem; }
  .toasts { --toasts-inset: 3.8rem calc(var(--desk-width) + 1rem) auto auto; }
}

/* Narrow: the bar has a row of its own, since between the buttons it would soon be under rule 10's
   12.5rem. A query can't use the sizes in `main`, so if they change, add these up again:
   desk 24 + margin 1 + timeline's buttons 8.75 + gap 0.25 + bar 12.5 + its margins 1.2
   + space 1.5 + zoom buttons 7 = 56.2rem, which is rounded up. */
@media (max-width: 57rem) {
  .timeline { right: 1rem; flex-wrap: wrap-reverse; pointer-events: none; }
  .timeline > * { pointer-events: auto; }
  .bar { flex-basis: 100%; margin: 0 0.4rem; }
  .sky > header { padding: 0.6rem 0.9rem 1.5rem; }
  .sky h1 { font-size: 1.2rem; }
  .sky .track { top: 0.6rem; right: 0.5rem; }

  /* Phone: the desk is packed more tightly. */
  @media (max-width: 46rem) {
    .chart { font-size: 0.65rem; }
    .desk { gap: 0.5rem; padding: 0.6rem 0.9rem; }

    /* Sideways: a toast keeps to the desk, where it can't hide the bar. */
    @media (orientation: landscape) {
      .toasts { max-width: calc(var(--desk-width) - 2rem); }
    }

    /* Upright: the desk is under the sky. */
    @media (orientation: portrait) {
      main { grid-template: 42% minmax(0, 1fr) / minmax(0, 1fr); }
      .desk { border-left: 0; border-top: 1px solid #23274a; }
    }

    /* Small print: the sky and the desk are both as narrow as a small phone. */
    @media (orientation: landscape), (max-width: 23rem) {
      .sky .track { top: 2.1rem; }
      .sky .alert { top: 4.6rem; padding: 0.4rem 0.6rem; font-size: 0.85rem; }
      .desk h2 { font-size: 1.05rem; }
      .desk hgroup p { font-size: 0.8rem; }
      .counts { gap: 0.25rem; }
      .counts div { padding-left: 0.3rem; }
      .counts dt { font-size: 0.6rem; letter-spacing: 0; }
      .counts dd { font-size: 0.9rem; }
    }
  }
}
