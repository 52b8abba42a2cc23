@import "stet/look";

@palette { color: #f0c674; gray: cool }

:root { --font-size: 14px; --font-heading: "Iowan Old Style", Palatino, Georgia, serif; }
html, body { margin: 0; height: 100%; overflow: hidden; background: #090b1a; }

/* The canvas fills the window, and the track is fitted to the stage, which the panels leave free. */
main {
  position: fixed;
  inset: 0;
  display: grid;
  grid-template: "title ledger" auto "stage ledger" minmax(0, 1fr) "toolbar toolbar" auto / minmax(0, 1fr) 15.5rem;
  padding: 14px 18px;
  user-select: none;
}

canvas { position: fixed; inset: 0; width: 100%; height: 100%; touch-action: none; }
canvas:focus-visible { outline-offset: -3px; }
canvas.on-track { cursor: crosshair; }

.switches { position: fixed; inset: 0; overflow: clip; pointer-events: none; }
.switches button { position: absolute; min-height: 0; aspect-ratio: 1; padding: 0; border-radius: 50%; translate: -50% -50%; cursor: pointer; pointer-events: auto; touch-action: none; }
.switches button:hover { background: #ffe2a030; }

main > header { grid-area: title; justify-self: start; position: relative; pointer-events: none; background: #090b1ab0; box-shadow: 0 0 28px 26px #090b1ab0; }
h1 { margin: 0; font-size: 1.65rem; font-weight: 500; color: #fff4dc; }
main > header p { margin: 0; color: #c3c1dd; }
main > header .hint { color: #ffe2a0; }

.stage { grid-area: stage; position: relative; display: grid; place-items: center; pointer-events: none; }
.show-all { position: absolute; bottom: 8px; }

.panel { background: #0c0e20f2; border: 1px solid #ffffff1c; border-radius: 12px; pointer-events: auto; }

.toolbar { grid-area: toolbar; position: relative; display: flex; flex-wrap: wrap; justify-content: center; gap: 8px; pointer-events: none; }
.toolbar .group { display: flex; align-items: center; gap: 4px; padding: 5px; }
.toolbar select { width: auto; border-color: transparent; background-color: transparent; }
.toolbar option { background: #12142b; }
.toolbar [aria-pressed=true] { background: #ffe2a024; color: #ffe2a0; }
.toolbar input[type=range] { width: 6.5rem; margin-inline: 4px; }
.laps { min-width: 4.6rem; white-space: nowrap; }

.ledger { grid-area: ledger; position: relative; align-self: start; display: flex; flex-direction: column; max-height: calc(100% - 10px); padding: 10px 5px; }
.ledger h2 { margin: 0 8px 4px; font-size: 1.1rem; font-weight: 500; }
.ledger ul { margin: 0; padding: 0; list-style: none; overflow: auto; }
.ledger li { display: flex; align-items: center; gap: 9px; margin: 0; padding: 6px 8px; border-radius: 8px; }
.ledger li.lit { background: #ffffff14; }
.ledger svg { flex: none; width: 48px; height: 34px; fill: none; }
.ledger svg * { vector-effect: non-scaling-stroke; }
.ledger circle { stroke: #ffffff24; }
.ledger polygon { stroke: #ffe2a0; stroke-width: 1.3; }
.lengths { display: flex; flex-wrap: wrap; gap: 2px; }
.run { min-width: 19px; padding-inline: 3px; border-radius: 10px; color: #0c0e1c; font-size: 12px; font-weight: 700; line-height: 19px; text-align: center; }
.run.long { min-width: 26px; color: #fff; box-shadow: inset 0 0 0 1.5px #fff; }
.tally { margin: 6px 8px 0; font-size: 0.86rem; }
.straighten { position: absolute; inset: 7px 10px auto auto; min-height: 26px; height: 26px; padding-block: 0; }

.help, .typing { width: min(40rem, 100vw - 2rem); max-width: none; background: #12142b; user-select: text; }
.help h2, .typing h2 { font-family: var(--font-heading); font-size: 1.5rem; font-weight: 500; color: #fff4dc; outline: none; }
.help p { color: inherit; }
.help .shortcuts { columns: 2; column-gap: 2rem; }
.typing .unloaded { color: #ffe2a0; }
.typing .alert { overflow-wrap: anywhere; }

/* The field and the copy of its lines need the same font, width and wrapping. */
.numbered { --gutter: 4ch; display: grid; grid-template: 1fr / minmax(0, 1fr); min-height: 8rem; max-height: 40vh; overflow: hidden auto; resize: vertical; border: 1px solid #ffffff38; border-radius: 6px; background: #0c0e20; font-family: ui-monospace, monospace; line-height: 1.4; }
.numbered:focus-within { outline: 2px solid #f0c674; outline-offset: -1px; }
.numbered > * { grid-area: 1 / 1; margin: 0; padding: 6px 8px 6px var(--gutter); font: inherit; white-space: pre-wrap; word-break: break-all; overflow-wrap: break-word; }
.numbered textarea { position: relative; width: 100%; height: auto; min-height: 0; max-height: none; overflow: hidden; resize: none; border: none; outline: none; box-shadow: none; background: none; }
.lines { user-select: none; }
.lines div { position: relative; min-height: 1lh; margin-inline: calc(-1 * var(--gutter)) -8px; padding-inline: var(--gutter) 8px; }
.lines div:nth-child(even) { background: #ffffff14; }
.lines b { position: absolute; right: calc(100% - var(--gutter) + 1ch); color: #f0c674; font-weight: 400; white-space: nowrap; }
.lines span { visibility: hidden; }

.toasts { --toasts-inset: auto 18px 76px auto; }

/* On a narrow screen the ledger is a strip that scrolls sideways, above the toolbar. */
@media (max-width: 820px) and (orientation: portrait) {
  main { grid-template: "title" auto "stage" minmax(0, 1fr) "ledger" auto "toolbar" auto / minmax(0, 1fr); gap: 6px; padding: 8px; }
  .ledger { max-height: none; padding: 3px; }
  .ledger h2 { display: none; }
  .tally { margin-block: 0 1px; }
  .straighten { inset: auto 0 0 auto; padding-inline: 14px; border-radius: 11px 0; }
  .ledger ul { display: flex; }
  .ledger li { flex: none; padding-block: 2px; }
  .lengths { flex-wrap: nowrap; min-height: 19px; }
}

@media (max-width: 820px), (max-height: 520px) {
  h1 { font-size: 1.3rem; }
  main > header p { font-size: 0.86rem; }
  main > header p:not(.hint) { display: none; }
  .toolbar { gap: 5px; }
  .toolbar .group { gap: 0; padding: 2px; }
  .toolbar button { min-width: 0; min-height: 34px; padding-inline: 4px; font-size: 14px; }
  .toolbar button.icon { width: 29px; padding: 0; }
  .toolbar select { max-width: 7.4rem; min-height: 34px; }
  .toolbar input[type=range] { width: 4.25rem; }
  .laps { min-width: 4rem; }
}
