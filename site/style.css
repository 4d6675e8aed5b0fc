@import "stet/look";

@palette { color: #4d9bff }

:root { --font-size: 14px; --radius: 10px; }
html, body { height: 100%; overflow: hidden; background: #060a18; }
canvas { position: fixed; inset: 0; width: 100%; height: 100%; touch-action: none; cursor: crosshair; }
canvas.tool-look { cursor: grab; }

.crosshair { position: fixed; inset: 0; display: none; width: 25px; height: 25px; margin: auto; pointer-events: none; }
.crosshair { background: linear-gradient(white 0 0) center / 1px 100% no-repeat, linear-gradient(white 0 0) center / 100% 1px no-repeat; }
canvas:focus-visible + .crosshair { display: block; }

.glass {
  border: 1px solid #ffffff1a;
  border-radius: 16px;
  background: #0a0f20d0;
  backdrop-filter: blur(12px);
  box-shadow: 0 8px 30px #0008;
}

.notice { position: fixed; top: 50%; left: 50%; translate: -50% -50%; padding: 1rem 1.5rem; }

.panel { position: fixed; top: 16px; left: 16px; display: grid; gap: 12px; width: 256px; padding: 16px; }
.panel h1 { margin: 0; font-size: 19px; line-height: 1.2; }
.panel header p { margin: 6px 0 0; font-size: 12px; color: var(--muted-foreground); }

.dial { position: relative; justify-self: center; width: 164px; border-radius: 50%; user-select: none; }
.dial:has(:focus-visible) { outline: 2px solid var(--ring); }
.dial svg { display: block; width: 100%; height: auto; cursor: grab; touch-action: none; }
.dial .unlit { fill: #ffffff22; }
.dial .knob { fill: #172040; stroke: #ffffff26; stroke-width: 0.6; }
.dial .pointer { fill: white; }
.dial p { position: absolute; inset: 0; display: grid; place-content: center; margin: 0; text-align: center; line-height: 1.15; pointer-events: none; }
.dial strong { font-size: 26px; }
.dial small { font-size: 12px; color: var(--muted-foreground); }

.limit { display: grid; gap: 2px; margin-top: -11px; font-size: 12px; }
.limit span { color: var(--muted-foreground); white-space: nowrap; }
.limit .segmented { display: flex; padding: 0; }
.limit button { flex: 1; min-width: 0; height: 26px; min-height: 0; padding: 0; font-size: 12px; }

.readings { display: grid; grid-template-columns: 1fr; gap: 5px; margin: 0; font-size: 12px; }
.readings div, .readings dd { display: flex; align-items: center; justify-content: space-between; margin: 0; }
.readings dt { color: var(--muted-foreground); white-space: nowrap; }
.readings b { min-width: 60px; font-size: 14px; text-align: right; font-variant-numeric: tabular-nums; }
.readings small { display: block; font-size: 11px; font-weight: normal; line-height: 1; color: var(--muted-foreground); }
.readings svg { width: 68px; height: 16px; }
.readings polyline { fill: none; stroke: #6f9fe8; stroke-width: 1.2; vector-effect: non-scaling-stroke; }
.advice { margin: 0; font-size: 12px; color: #c3cce6; }

.pod-card { position: fixed; top: 16px; right: 16px; width: 250px; padding: 8px 16px 12px; font-variant-numeric: tabular-nums; }
.pod-card header { display: flex; align-items: center; justify-content: space-between; margin-right: -8px; }
.pod-card h2 { margin: 0; font-size: 16px; }
.pod-card p { margin: 0; font-size: 13px; }
.pod-card progress { display: block; width: 100%; margin: 10px 0 4px; }

dialog, .toast, option, optgroup, .floating-panel[role="menu"] { background: #111933; }
dialog p { color: inherit; }
.toasts { --toasts-inset: 16px 16px auto auto; }

.zoom { position: absolute; right: 0; bottom: -8px; }
.zoom, .pod-card { pointer-events: auto; }

main > footer { position: fixed; inset: auto 8px 16px; display: grid; gap: 8px; justify-items: center; pointer-events: none; }
.hint { margin: 0; padding: 4px 12px; font-size: 12px; text-align: center; color: #c3cce6; }
.hint.unsaved { border-color: #ff8a7a80; color: #ffc9c0; }
.toolbar { display: flex; flex-wrap: wrap; gap: 8px; align-items: center; justify-content: center; padding: 8px; pointer-events: auto; }
.toolbar .cluster { display: flex; gap: 2px; align-items: center; }
.toolbar select { width: 128px; text-overflow: ellipsis; border-color: #ffffff26; background-color: transparent; }
.toolbar .segmented, .limit .segmented { background: #ffffff0f; }
.toolbar [aria-pressed="true"], .limit [aria-pressed="true"] { color: white; background: #2c4a8c; }

/* The zoom buttons go beside the hint, and then above it, as the toolbar takes their room. */
@media (max-width: 1080px) {
  .zoom { bottom: 56px; }
}

@media (max-width: 860px) {
  .zoom { bottom: 100%; }
}

/* A smaller dial keeps the panel clear of the toolbar. */
@media (max-height: 700px) {
  .dial { width: 118px; }
  .dial strong { font-size: 20px; }
}

@media (max-width: 700px), (max-height: 570px) {
  .panel { top: 8px; left: 8px; grid-template-columns: auto auto; align-items: center; gap: 4px 14px; width: auto; padding: 8px 12px; }
  .panel header, .advice { grid-column: span 2; }
  .panel h1 { font-size: 14px; }
  .panel header p, .readings svg { display: none; }
  .dial { width: 92px; }
  .dial strong { font-size: 16px; }
  .dial small { font-size: 10px; }
  .limit { grid-area: 3 / span 2; grid-template-columns: auto 168px; gap: 8px; align-items: center; margin: -2px 0; }
  .readings { gap: 1px; }
  main > footer { bottom: 8px; }
  .toolbar { gap: 6px 3px; padding: 6px; }
  .toolbar .cluster { gap: 0; }
  .toolbar .segmented button { padding-inline: 6px; }
  .toolbar select { width: 116px; }
  /* The card is short, and leaves 120px beside it for the zoom buttons. */
  .pod-card { position: absolute; inset: auto auto calc(100% + 8px) 0; width: min(232px, 100% - 120px); padding: 0 12px 6px; }
  .pod-card p { line-height: 1.25; }
  .pod-card progress { margin: 4px 0; }
}

/* On a phone that's on its side, the card would cover the foot of the panel. */
@media (min-width: 540px) and (max-height: 570px) {
  .pod-card { position: fixed; inset: 8px 8px auto auto; }
}
