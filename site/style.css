@import "stet/look";
@palette { color: #12c795; gray: cool }

html, body { margin: 0; height: 100%; overflow: hidden; background: #0e1428; }

main {
  --ink: #e8edfb;
  --faint: #9aa8cc;
  --desk: #111830;
  --rule: #273156;
  --background: var(--desk);
  --card: #192242;
  --popover: #192242;
  --secondary: #222c50;
  --muted: #192242;
  --accent: #2b3763;
  --border: var(--rule);
  --muted-foreground: #b4c0e0;
  position: fixed;
  inset: 0;
  display: grid;
  grid-template: minmax(0, 1fr) / 17rem minmax(0, 1fr);
  color: var(--ink);
  font-variant-numeric: tabular-nums;
}

/* These match the colors on the map. */
.is-at_work { --tone: #ffd166; }
.is-slept_at_work { --tone: #b07d52; }
.is-on_the_road { --tone: #6cb6ff; }
.is-stuck, .is-digging { --tone: #f0304a; }
.is-cut_off { --tone: #9d75f5; }
.is-at_home, .is-waiting { --tone: #39446e; }
.is-priority { --tone: #12e6a8; }
.is-ordinary { --tone: #ff8a12; }
.is-running { --tone: #7fd8ff; }
.is-in_time { --tone: #12e6a8; }
.is-late { --tone: #ff8fa0; }
.is-road { --tone: #f2f6ff; }
.is-bank { --tone: #9db4e6; }
.is-hauled { --tone: #2f8fe8; }

/* The desk */
aside { display: flex; flex-direction: column; gap: 1.1rem; padding: 1.25rem; overflow-y: auto; background: var(--desk); font-size: 0.875rem; }
aside section { padding-top: 1.1rem; border-top: 1px solid var(--rule); }
aside h1 { margin: 0; font: italic 600 1.3rem/1.2 Georgia, serif; color: #ffb14d; }
aside h2 { margin: 0 0 0.6rem; font-size: 0.875rem; font-weight: 600; }
aside p, aside dl, aside ol, aside dd { margin: 0; padding: 0; }
aside .muted { color: var(--faint); }
.clock time { display: block; margin-top: 0.9rem; font-size: 2.1rem; font-weight: 300; line-height: 1.15; }
.clock small { font-size: inherit; color: var(--faint); }
aside .headline { font-size: 1rem; font-weight: 400; }
.headline strong { font-size: 2.1rem; line-height: 1; color: #ffd166; }
.bar { display: flex; height: 0.55rem; border-radius: 1rem; overflow: hidden; }
.bar span { flex-basis: 0; background: var(--tone); }
.chips { display: flex; gap: 0.3rem; margin-bottom: 0.5rem; }
.chips span { flex: 1; height: 0.9rem; border-radius: 0.2rem; background: var(--tone); }
aside dl { display: grid; grid-template-columns: 1fr; gap: 0.15rem; margin-top: 0.6rem; }
aside dl div { display: flex; justify-content: space-between; align-items: baseline; gap: 0.5rem; }
aside dt { color: var(--faint); font-size: inherit; font-weight: 400; }
aside dt::before { content: ""; display: inline-block; width: 0.6rem; height: 0.6rem; margin-right: 0.5rem; border-radius: 50%; background: var(--tone); }
aside .total { padding-top: 0.3rem; border-top: 1px dashed var(--rule); }
aside li { display: grid; grid-template-columns: 3.4rem 1fr 2.2rem; align-items: center; margin: 0.25rem 0 0; }
aside li > span { color: var(--faint); }
aside li b { text-align: right; }
#deadline { margin-top: 0.35rem; }
#deadline b, #calls b { color: var(--tone); }
#calls li { grid-template-columns: 1fr auto; margin-top: 0.4rem; }
#calls li > span { color: inherit; }
#calls small { grid-column: 1 / -1; color: var(--faint); }
#calls .needs-plow { color: #ff7ad1; font-weight: 600; }
#fleet b { color: #ff8fa0; white-space: nowrap; }
#mornings small { grid-column: 2 / -1; color: var(--faint); }

/* The map */
.map { container-type: inline-size; position: relative; overflow: hidden; user-select: none; -webkit-user-select: none; }
canvas { position: absolute; inset: 0; width: 100%; height: 100%; touch-action: none; }
.map > .alert { position: absolute; top: 40%; left: 50%; translate: -50%; }
canvas.cursor-brush { cursor: crosshair; }
canvas.cursor-open { cursor: grab; }
canvas.cursor-closed { cursor: grabbing; }
.hint, .toolbar { position: absolute; left: 50%; translate: -50%; width: max-content; max-width: calc(100% - 1rem); background: #111830e6; box-shadow: 0 2px 14px #0006; }
.hint { top: 0.75rem; margin: 0; padding: 0.35rem 1rem; border-radius: 1.1rem; text-align: center; font-size: 0.875rem; pointer-events: none; }
.hint svg { display: inline; margin-right: 0.2em; vertical-align: -0.15em; color: #c4f01e; }
.toolbar { bottom: 0.6rem; display: flex; align-items: center; gap: 0.2rem; padding: 0.3rem; border-radius: 0.8rem; }
.toolbar button[aria-pressed="true"] { background: #12e6a8; color: #06281f; }
.toolbar button[aria-label="Once"][aria-pressed="true"] { background: #c4f01e; }
.toolbar .icon span { display: none; }
.zoom { position: absolute; right: 0; bottom: 0; width: 9rem; }
.zoom button:is(:disabled, [aria-disabled="true"]) { opacity: 1; background: #111830e6; color: #7f8cb0; }
.label { position: absolute; translate: -50% -100%; padding: 0 0.45rem; border-radius: 1rem; background: #111830cc; font-size: 0.68rem; line-height: 1.35; white-space: nowrap; pointer-events: none; }
.label b { color: #ffd166; }

/* markers.stet leaves room for a marker and its arrow at these sizes. */
.caller { position: absolute; display: flex; translate: -50% -50%; padding: 3px; border: 2px solid white; border-radius: 50%; background: #1463f3; box-shadow: 0 0 0 4px #1463f366; color: white; font-size: 14px; pointer-events: none; }
.caller svg { width: 14px; height: 14px; fill: white; }
.caller small { position: absolute; left: 50%; top: 50%; padding: 0 0.35rem; border-radius: 1rem; background: #111830e6; color: var(--tone); font-size: 0.68rem; line-height: 1.35; white-space: nowrap; }
.caller .arrow { position: absolute; inset: 2px 6px; transform: translateX(17px); filter: drop-shadow(0 0 1px white) drop-shadow(0 0 1px white); }
.caller .arrow::after { content: ""; position: absolute; inset: 0; background: #1463f3; clip-path: polygon(0 0, 100% 50%, 0 100%); }

.crosshair { position: absolute; display: flex; translate: -50% -50%; border-radius: 50%; background: #11183099; color: white; font-size: 1.25rem; pointer-events: none; }
dialog h2 { outline: none; }

/* Messages go over the foot of the desk, since anywhere on the map they could hide a caller. */
.toasts { --toasts-inset: auto auto 0.5rem 0.5rem; width: 16rem; }
.toasts, .toast { pointer-events: none; }
.toast button { pointer-events: auto; }

/* In a narrow window the zoom buttons make way for the toolbar. */
@media (max-width: 1000px) {
  .zoom { bottom: 3.9rem; }
}

/* On a phone, the tools lose their names. */
@media (max-width: 720px) {
  .toolbar span { display: none; }
  .hint { font-size: 0.75rem; }
}

/* They do so too where the desk leaves the map narrow, and on the narrowest they close up. */
@container (max-width: 630px) {
  .toolbar span { display: none; }
}

@container (max-width: 449px) {
  .toolbar { gap: 0; max-width: none; padding-inline: 0.15rem; }
  .toolbar button { width: 10.2cqw; min-width: 0; padding-inline: 0; }
}

/* Unless it's held sideways, the desk goes under the map. */
@media (max-width: 720px) and (min-height: 451px) {
  main { grid-template: minmax(0, 1fr) 13.5rem / minmax(0, 1fr); }
  aside { order: 1; gap: 0.6rem; padding: 0.75rem 1rem; }
  aside header { display: grid; grid-template-columns: 1fr auto; align-items: end; column-gap: 0.5rem; }
  aside h1 { font-size: 1.05rem; }
  aside section { padding-top: 0.7rem; }
  .clock { grid-area: 1 / 2 / 3; text-align: right; }
  .clock time { margin: 0; font-size: 1.3rem; }
  #deadline { margin: 0; }
  .headline strong { font-size: 1.5rem; }
  #tally dl { grid-template-columns: 1fr 1fr; column-gap: 1.5rem; }

  /* A pile of messages is no taller than the desk, whatever height the widget allows it. */
  .toasts { width: calc(100% - 1rem); max-height: 13rem !important; overflow: hidden; }
}
