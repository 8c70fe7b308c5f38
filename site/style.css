:root { --ink: #fbf3ea; --faint: #d5cde0; --accent: #ffcf96; color-scheme: dark; }
html, body { margin: 0; height: 100%; overflow: hidden; }
body { font: 14px/1.4 system-ui, sans-serif; color: var(--ink); background: #23234a; }
canvas { position: fixed; inset: 0; width: 100%; height: 100%; touch-action: none; cursor: crosshair; }
canvas:focus-visible { outline: 2px solid var(--accent); outline-offset: -2px; }
h1, h2, h3, p, dl, dd, figure { margin: 0; }

.panel { box-sizing: border-box; padding: 0.6rem 0.9rem; border-radius: 14px; background: rgb(24 19 48 / 0.74); user-select: none; }
.notice { position: fixed; top: 45%; width: 100%; text-align: center; font-size: 1.2rem; }

footer { position: fixed; inset: auto 0.5rem 0.75rem; display: grid; justify-items: center; gap: 0.35rem; pointer-events: none; }
.hint, .last-day { padding: 0.15rem 0.75rem; border-radius: 1rem; background: rgb(24 19 48 / 0.6); font-size: 0.8rem; text-align: center; }
.cursor { position: fixed; width: 18px; height: 18px; translate: -50% -50%; border: 2px solid var(--ink); border-radius: 50%; box-shadow: 0 0 0 2px #2b1c30; pointer-events: none; }
main:not(:has(canvas:focus-visible)) :is(.cursor, .keys) { display: none; }
.toolbar { display: flex; padding: 0.3rem; pointer-events: auto; }
button { display: grid; justify-items: center; gap: 0.1rem; width: min(4rem, 11.2vw); padding: 0.4rem 0; border: 0; border-radius: 10px; font: inherit; font-size: min(0.72rem, 2.7vw); color: inherit; background: none; cursor: pointer; }
button svg { width: 20px; height: 20px; }
button:hover { background: rgb(255 255 255 / 0.12); }
button[aria-pressed="true"] { color: #2b1c30; background: var(--accent); }

.dial { position: fixed; top: 0.75rem; right: 0.75rem; width: 6.4rem; padding: 0.5rem 0; font-size: 0.72rem; text-align: center; }
.dial svg { width: 4.2rem; cursor: grab; touch-action: none; }
.dial circle { fill: none; stroke: var(--faint); stroke-width: 6; stroke-dasharray: 1.5 16.17; }
.dial path { fill: var(--accent); }

aside { position: fixed; top: 0.75rem; left: 0.75rem; display: grid; gap: 0.5rem; width: min(17rem, 100vw - 8.4rem); pointer-events: none; font-variant-numeric: tabular-nums; }
h1 { font: italic 1.25rem/1.4 Georgia, serif; }
.census { font-size: 0.75rem; color: var(--faint); }
.toolbar hr { margin: 0.4rem 0.25rem; border: 0; border-left: 1px solid rgb(255 255 255 / 0.2); }

.card { position: relative; display: grid; grid-template-columns: 1fr auto; gap: 0.25rem 0.6rem; font-size: 0.8rem; }
.card :is(p, .key) { grid-column: span 2; }
/* Room for two lines keeps Send from moving as the beetle's thoughts change. */
.thought { min-height: 2.8em; }
.card button { grid-area: 3 / 2 / 5; display: flex; justify-content: center; align-items: center; gap: 0.25rem; width: 4.5rem; padding: 0; border: 1px solid var(--accent); font-size: inherit; pointer-events: auto; touch-action: none; }
.card button svg { width: 16px; height: 16px; }
.card label { display: grid; grid-template-columns: 3rem 1fr; align-items: center; color: var(--faint); }
.card meter { width: 100%; }
/* The spot may be under the card, so the sand shows through while it's being picked. */
.card.aiming { background: rgb(24 19 48 / 0.15); }
.card.aiming p { text-shadow: 0 0 3px #181330, 0 0 3px #181330; }
.card.aiming :is(label, .key) { visibility: hidden; }
.key { margin: 0; padding: 0; list-style: none; font-size: 0.72rem; color: var(--faint); }
.key li { display: flex; align-items: center; gap: 0.4rem; }
.key svg { flex: none; width: 12px; fill: none; stroke-width: 2.5; }

.last-day { padding-inline: 0.5rem; font-size: min(0.8rem, 2.8vw); }

/* The journal follows its button for the keyboard's sake, but is shown above it. */
.journal { position: fixed; right: 0.75rem; top: 7.75rem; display: grid; gap: 0.4rem; width: min(23.5rem, 100vw - 1.5rem); max-height: calc(100% - 14.5rem); overflow-y: auto; padding: 0.5rem 0.7rem; background: rgb(24 19 48 / 0.92); font-size: 0.72rem; font-variant-numeric: tabular-nums; pointer-events: auto; }
.journal :is(h2, h3) { font-size: inherit; color: var(--accent); }
.journal dt { color: var(--faint); }
.today dl { display: flex; justify-content: space-between; gap: 0.5rem; }
.charts { display: grid; grid-template-columns: 1fr 1fr; gap: 0 0.5rem; }
.chart svg { display: block; width: 100%; }
.chart text { fill: var(--faint); font-size: 9.5px; }
.axis { stroke: rgb(255 255 255 / 0.2); }
.mine { fill: var(--accent); stroke: var(--accent); stroke-width: 2.5; stroke-linejoin: round; }
.alone { fill: none; stroke: #5fb4ff; stroke-width: 1.3; }
.mine polyline { fill: none; }
.mine circle { stroke: none; }
.legend { grid-column: span 2; display: flex; justify-content: center; align-items: center; gap: 0.4rem; }
.legend svg { width: 30px; margin-left: 0.5rem; }
.choice { display: flex; align-items: center; gap: 0.5rem; padding-top: 0.4rem; border-top: 1px solid rgb(255 255 255 / 0.2); }
.choice select { padding: 0.25rem; font: inherit; }
.verdict { font-weight: bold; }
.entry { display: grid; grid-template-columns: auto auto; gap: 0.25rem 0.75rem; }
.entry dl div { display: flex; justify-content: space-between; gap: 0.4rem; }

/* On an upright phone, the journal takes the place of the hint. */
@media (max-width: 40rem) and (orientation: portrait) {
  main:has(.journal) .hint { display: none; }
  .journal { position: static; order: -1; width: 100%; max-height: calc(100dvh - 19rem); }
  main:has(.card) .journal { max-height: calc(100dvh - 24rem); }
}
