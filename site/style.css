@import "stet/look";
@palette { color: #f2b84b; gray: cool }

:root { color-scheme: dark; --font-heading: "Iowan Old Style", Palatino, Georgia, serif; }
html, body { margin: 0; height: 100%; background: #05060f; }
main { height: 100dvh; color: #e9e6f2; }
canvas { position: absolute; inset: 0; width: 100%; height: 100%; touch-action: none; }

.sky { position: relative; height: 100%; overflow: hidden; }
.sky .alert { position: absolute; inset: 45% 1rem auto; }
.sky header { position: absolute; top: 1.1rem; left: 1.4rem; pointer-events: none; text-shadow: 0 0 8px #05060f; }
.sky h1 { margin: 0; font: italic 1.7rem/1.2 var(--font-heading); color: #f6ecd6; }
.sky time { font-variant-numeric: tabular-nums; letter-spacing: 0.08em; text-transform: uppercase; color: #aeb4d4; }
.sky .track { position: absolute; top: 1.2rem; right: 1rem; }
.label {
  position: absolute; top: 0; left: 0; transform: translateX(-50%); pointer-events: none; user-select: none;
  font: italic 0.85rem var(--font-heading); color: #e4e2f4; text-shadow: 0 0 3px #000, 0 0 7px #000;
  transition: color 0.5s, text-shadow 0.5s;
}
.label.faded { color: transparent; text-shadow: none; }
