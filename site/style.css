html, body { margin: 0; height: 100%; overflow: hidden; background: #1b2433; }
body { font: 14px/1.45 "Iowan Old Style", Palatino, Georgia, serif; color: #f8f2e2; }
h1, h2, p { margin: 0; }
h2 { font-size: 1em; }
em { font-weight: normal; color: #ffdf9a; }
[hidden] { display: none !important; }
:focus-visible { outline: 2px solid #ffdf9a; outline-offset: 2px; }

/* Any wider, and the picture would reach to where the geese spend the summer. */
#marsh {
  position: fixed; inset: 0; width: 100%; max-width: 400vh; height: 100%; margin: auto;
  touch-action: none; cursor: crosshair;
}

/* Cards lie over the marsh, and let the pointer through to it. */
.card {
  box-sizing: border-box; padding: 0.6em 0.9em; border-radius: 8px;
  background: rgb(18 26 42 / 0.66); font-variant-numeric: tabular-nums; pointer-events: none;
}
.tip { padding: 0.3em 0.7em; border: 0; border-radius: 8px; background: #1c2230; color: inherit; }
.notice { position: fixed; top: 50%; left: 50%; translate: -50% -50%; }

.telescope { position: fixed; top: 12px; right: 12px; display: flex; align-items: start; gap: 8px; pointer-events: none; }
.telescope button {
  padding: 0; border: 4px solid #1c2230; border-radius: 50%; background: #1c2230; cursor: pointer;
  box-shadow: 0 0 0 2px #c9a55c, 0 4px 14px rgb(0 0 0 / 0.4); pointer-events: auto;
}
#eyepiece { display: block; width: 168px; height: 168px; border-radius: 50%; }
.portrait { width: 17em; }
.gauge { position: relative; height: 1.2em; line-height: 1.2; border-radius: 3px; background: rgb(0 0 0 / 0.4); overflow: hidden; }
.gauge span { position: absolute; top: 0; bottom: 0; box-sizing: border-box; }
.gauge .level { background: #3f8235; }
.gauge .thin { padding-right: 0.4em; border-right: 2px solid #ffdf9a; text-align: right; }
.gauge .fat { padding-left: 0.4em; border-left: 2px solid #ffdf9a; }

.notes { position: fixed; top: 12px; left: 12px; width: 23.5em; }
.notes h1 { font-size: 1.5em; font-weight: normal; line-height: 1.2; }
.budget { margin-top: 0.25em; font-size: 0.93em; white-space: nowrap; }
.bar { display: block; height: 3px; border-radius: 2px; background: #6dbb55; overflow: hidden; }
.bar span { display: block; height: 100%; background: #ffdf9a; transition: width 0.5s linear; }

.report { position: fixed; top: 12px; right: 12px; width: 27em; }
.report h2 { font-size: 1.25em; font-weight: normal; }

.controls { position: fixed; inset: auto 12px 4px; display: flex; flex-wrap: wrap; justify-content: end; gap: 4px 8px; pointer-events: none; }
.controls .card { padding: 0.1em 0.8em; }
.controls p { margin-right: auto; }
.controls button { border: 1px solid #c9a55c; color: inherit; font: inherit; cursor: pointer; pointer-events: auto; }
.controls button[aria-pressed="true"] { background: #ffdf9a; color: #1c2230; }

@media (max-width: 800px), (max-height: 520px) {
  body { font-size: 11px; }
  #eyepiece { width: 96px; height: 96px; }
}

@media (hover: none) {
  .keys { display: none; }
}

/* On a phone, the walker may go anywhere but the top third and the very bottom, so the cards keep
   to those. The telescope is beside the notes, and its card or the report is below them. */
@media (max-width: 600px), (max-height: 520px) {
  body { font-size: min(11px, 3.05vw, 2.2vh); line-height: 1.25; }
  main { display: grid; grid-template-columns: 1fr auto; align-items: start; gap: 0.4em; padding: 0.4em; }
  .telescope { display: contents; }
  .notes, .portrait, .report, .telescope button { position: relative; inset: auto; width: auto; }
  .card { padding: 0.35em 0.7em; }
  .notes h1, .report h2 { font-size: 1.2em; }
  .telescope button { grid-area: 1 / 2; font: inherit; border-width: 2px; }
  #eyepiece { width: 6.6em; height: 6.6em; }

  .portrait, .report { grid-area: 2 / 1 / auto / -1; }
  .portrait { display: grid; grid-auto-flow: column; grid-template-rows: repeat(4, auto); grid-template-columns: 1.15fr 1fr; }
  .portrait h2 { grid-column: 1 / -1; grid-row: 1; }
  .report p { display: inline; }
  .report p::after { content: " "; }

  .controls { inset: auto 0.4em 2px; flex-wrap: nowrap; gap: 0.4em; }
  .controls button.card { flex: 0 0 6.4em; min-height: 3.4em; padding: 0.1em 0.4em; }
}

/* On its side, a phone has a low sky, with room for just one row. */
@media (max-height: 520px) and (orientation: landscape) {
  body { font-size: min(11px, 1.66vw, 3.4vh); }
  main { grid-template-columns: 23.5em 1fr auto; }
  main:has(.report) { grid-template-columns: auto 1fr; }
  .telescope button { grid-area: 1 / 3; }
  .portrait { grid-area: 1 / 2; justify-self: end; width: 27em; }
  .report { grid-area: 1 / 2 / auto / -1; }
  .controls { bottom: 0; }
  .controls button.card { flex: none; min-height: 0; padding: 0.1em 0.8em; }
}
