@import "stet/look";
@palette { color: #f2b84b; gray: cool }

:root { color-scheme: dark; --font-heading: "Iowan Old Style", Palatino, Georgia, serif; }
html, body { margin: 0; height: 100%; background: #05060f; }
main { display: grid; grid-template-columns: minmax(0, 1fr) clamp(22rem, 36vw, 38rem); height: 100dvh; color: #e9e6f2; }
canvas { position: absolute; inset: 0; width: 100%; height: 100%; touch-action: none; }

.sky { position: relative; height: 100%; overflow: hidden; }
.sky .alert { position: absolute; inset: 45% 1rem auto; }
.sky header { position: absolute; top: 1.1rem; left: 1.4rem; pointer-events: none; text-shadow: 0 0 8px #05060f; }
.sky h1 { margin: 0; font: italic 1.7rem/1.2 var(--font-heading); color: #f6ecd6; }
.sky time { font-variant-numeric: tabular-nums; letter-spacing: 0.08em; text-transform: uppercase; color: #aeb4d4; }
.sky .track { position: absolute; top: 1.2rem; right: 1rem; }
.label {
  position: absolute; top: 0; left: 0; transform: translateX(-50%); pointer-events: none; user-select: none;
  font: italic 0.85rem var(--font-heading); color: #e4e2f4; text-shadow: 0 0 3px #000, 0 0 7px #000;
  transition: color 0.5s, text-shadow 0.5s;
}
.label.faded { color: transparent; text-shadow: none; }

.desk {
  display: flex; flex-direction: column; gap: 0.75rem; padding: 1.1rem 1.2rem; overflow-y: auto;
  background: #0d0f1f; border-left: 1px solid #23274a;
}
.desk h2 { margin: 0; font: italic 1.35rem/1.3 var(--font-heading); color: #f6ecd6; }
.desk p { margin: 0; }
.desk header p { color: #aeb4d4; }
.desk b { color: #f8cf6d; font-weight: 600; }

.counts { display: grid; grid-template-columns: repeat(4, 1fr); gap: 0.5rem; margin: 0; }
.counts div { display: flex; flex-direction: column-reverse; padding-left: 0.55rem; border-left: 2px solid var(--tone); }
.counts dt { font-size: 0.7rem; letter-spacing: 0.08em; text-transform: uppercase; color: #aeb4d4; }
.counts dd { margin: 0; font-size: 1.15rem; line-height: 1.2; font-variant-numeric: tabular-nums; }
.flying, .early { --tone: #3c9cf5; }
.delivered { --tone: #fff; }
.crashed { --tone: #d9483b; }
.lost { --tone: #5d6288; }
.punctual { --tone: #f5d750; }
.late { --tone: #e446c8; }

.chart { display: grid; grid-template-columns: auto minmax(0, 1fr); gap: 0.2rem; margin: 0; font-size: 0.75rem; color: #aeb4d4; }
.plot { position: relative; aspect-ratio: 7 / 5; outline: 1px solid #2c3159; cursor: crosshair; }
.axis { display: flex; justify-content: space-between; white-space: nowrap; font-variant-numeric: tabular-nums; }
.speeds { writing-mode: vertical-rl; rotate: 180deg; }
.dates, .chart figcaption { grid-column: 2; }
.chart figcaption { display: flex; flex-wrap: wrap; justify-content: space-between; gap: 0 0.4rem; margin: 0; font-size: inherit; }
.key::before { content: ""; display: inline-block; width: 0.7em; height: 0.7em; margin-right: 0.3em; background: var(--tone); }
.plot svg { position: absolute; inset: 0; width: 100%; height: 100%; pointer-events: none; }
.plot polyline { fill: #fff2; stroke: #fff; stroke-width: 2px; stroke-linejoin: round; fill-rule: evenodd; vector-effect: non-scaling-stroke; }
