html, body { margin: 0; height: 100%; overflow: hidden; background: #1b2433; }
body { font: 14px/1.45 "Iowan Old Style", Palatino, Georgia, serif; color: #f8f2e2; }
h1, h2, p { margin: 0; }
h2 { font-size: 1em; }
em { font-weight: normal; color: #ffdf9a; }
[hidden] { display: none !important; }
:focus-visible { outline: 2px solid #ffdf9a; outline-offset: 2px; }

/* Any wider, and the picture would reach to where the geese spend the summer. */
#marsh {
  position: fixed; inset: 0; width: 100%; max-width: 400vh; height: 100%; margin: auto;
  touch-action: none; cursor: crosshair;
}

/* Cards lie over the marsh, and let the pointer through to it. */
.card {
  box-sizing: border-box; padding: 0.6em 0.9em; border-radius: 8px;
  background: rgb(18 26 42 / 0.66); font-variant-numeric: tabular-nums; pointer-events: none;
}
.tip { padding: 0.3em 0.7em; border: 0; border-radius: 8px; background: #1c2230; color: inherit; }
.notice { position: fixed; top: 50%; left: 50%; translate: -50% -50%; }

.telescope { position: fixed; top: 12px; right: 12px; display: flex; align-items: start; gap: 8px; pointer-events: none; }
.telescope button {
  padding: 0; border: 4px solid #1c2230; border-radius: 50%; background: #1c2230; cursor: pointer;
  box-shadow: 0 0 0 2px #c9a55c, 0 4px 14px rgb(0 0 0 / 0.4); pointer-events: auto;
}
#eyepiece { display: block; width: 168px; height: 168px; border-radius: 50%; }
.portrait { width: 17em; }
.gauge { position: relative; height: 1.2em; line-height: 1.2; border-radius: 3px; background: rgb(0 0 0 / 0.4); overflow: hidden; }
.gauge span { position: absolute; top: 0; bottom: 0; box-sizing: border-box; }
.gauge .level { background: #3f8235; }
.gauge .thin { padding-right: 0.4em; border-right: 2px solid #ffdf9a; text-align: right; }
.gauge .fat { padding-left: 0.4em; border-left: 2px solid #ffdf9a; }

.notes { position: fixed; top: 12px; left: 12px; width: 23.5em; }
.notes h1 { font-size: 1.5em; font-weight: normal; line-height: 1.2; }
.budget { margin-top: 0.25em; font-size: 0.93em; white-space: nowrap; }
.bar { display: block; height: 3px; border-radius: 2px; background: #6dbb55; overflow: hidden; }
.bar span { display: block; height: 100%; background: #ffdf9a; transition: width 0.5s linear; }

.report { position: fixed; top: 12px; right: 12px; width: 27em; }
.report h2 { font-size: 1.25em; font-weight: normal; }

.controls { position: fixed; inset: auto 12px 4px; display: flex; flex-wrap: wrap; justify-content: end; gap: 4px 8px; pointer-events: none; }
.controls .card { padding: 0.1em 0.8em; }
.controls p { margin-right: auto; }
.controls button { border: 1px solid #c9a55c; color: inherit; font: inherit; cursor: pointer; pointer-events: auto; }
.controls button[aria-pressed="true"] { background: #ffdf9a; color: #1c2230; }

@media (max-width: 800px), (max-height: 520px) {
  body { font-size: 11px; }
  #eyepiece { width: 96px; height: 96px; }
}

@media (hover: none) {
  .keys { display: none; }
}

/* A phone has room for the cards one above the other, in its tall sky. */
@media (max-width: 600px) {
  .notes { right: 12px; width: auto; }
  .telescope, .report { top: 116px; }
  .controls button.card { padding: 0.6em 0.9em; }
}
