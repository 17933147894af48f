@import "stet/look";

@palette { color: #d9a531; gray: warm }

:root { --radius: 4px; --font-size: 14px; --font-sans: "Iowan Old Style", Palatino, Georgia, serif; --font-heading: var(--font-sans); }

html, body { height: 100%; margin: 0; overflow: hidden; }
main { position: fixed; inset: 0; display: grid; grid-template: minmax(0, 1fr) / minmax(0, 1fr) 320px; }

.stage { display: grid; grid-template: minmax(0, 1fr) auto / minmax(0, 1fr); }
.map { position: relative; overflow: clip; background: #e9d8ab; }
.map canvas { position: absolute; inset: 0; width: 100%; height: 100%; touch-action: none; }
.map.on-site { cursor: pointer; }

.labels { position: absolute; inset: 0; pointer-events: none; }
.label {
  position: absolute; pointer-events: auto; translate: -50% 0; width: auto; min-height: 0; padding: 0 6px;
  border: 1px solid #33271f80; border-radius: 3px; background: #fbf3dfe6; color: #33271f;
  font-size: 12px; font-weight: 600; line-height: 16px; white-space: nowrap; user-select: none; touch-action: none;
}
.label[aria-pressed="true"] { background: #33271f; color: #ffd873; }

/* A diamond's two widths come from src/spots.stet, which keeps it inside its house's ring. */
.suspect { position: absolute; translate: -50% -50%; width: var(--diamond-width); fill: none; stroke: white; stroke-width: 1.6; stroke-linecap: round; }
.suspect .diamond { fill: #1240c8; stroke-width: 1.3; }

.cursor {
  position: absolute; translate: -50% -50%; min-width: 0; min-height: 0; padding: 0; aspect-ratio: 1; opacity: 0; outline: 0;
  border: 3px solid #211a17; border-radius: 8px; box-shadow: 0 0 0 2px #fbf3df, inset 0 0 0 2px #fbf3df; pointer-events: none;
}
.cursor:focus { opacity: 1; }

.caption { position: relative; background: #211a17; color: #f1e6cc; line-height: 1.25; text-align: center; }
.caption p { margin: 0; padding: 3px 10px; }
.longest { visibility: hidden; }
.words { position: absolute; inset: 0; align-content: center; }
.keys { color: #f2c14e; }
.stage:not(:has(.cursor:focus)) .keys { display: none; }

.no-gpu { position: absolute; inset: 0; display: grid; place-content: center; color: #33271f; font-size: 1.3rem; }

aside { display: flex; flex-direction: column; gap: 9px; padding: 14px 16px; overflow-y: auto; background: #211a17; color: #f1e6cc; border-left: 3px double #b98c34; }
aside h1 { margin: 0; font-size: 1.2rem; line-height: 1.2; color: #f2c14e; }
aside h2 { margin: 0; font-size: 1.1rem; line-height: 1.25; }
aside p { margin: 0; line-height: 1.35; }
aside hgroup p { margin-top: 4px; color: #cbbd9f; font-size: 13px; }
aside b { color: #f2c14e; }
aside section, aside footer { padding-top: 9px; border-top: 1px solid #f1e6cc26; }
aside section { display: grid; gap: 7px; align-content: start; }
aside footer { margin-top: auto; }
aside .row { --gap: 6px; }
.stock { color: #cbbd9f; }

.picture { display: block; width: 100%; stroke: #211a17; stroke-width: 0.06; }
aside .edict { grid-template-columns: 76px 1fr; gap: 12px; align-items: center; }

/* It's as tall as its longest report, so that the controls below it stay still. A list of other
   houses makes it taller, and then the panel scrolls, and the report is given its two lines. */
.province { flex: none; min-height: 236px; }
.province:has(.others) .belief { min-height: 2lh; }
.others { display: grid; gap: 7px; }
.vote { display: grid; grid-template-columns: 1fr 1fr 1fr auto 1.4fr; gap: 6px; align-items: center; }
.copy { padding-bottom: 3px; border-bottom: 4px solid; }
.copy.missing { display: grid; place-content: center; aspect-ratio: 1; margin-bottom: 7px; padding: 0; border: 1px dashed #cbbd9f80; color: #cbbd9f; font-size: 11px; text-align: center; }
.belief.exact { color: #8fdcab; }
.belief.misled { color: #dcaaff; }
.belief.unsure, .belief.cut_off { color: #c5cedb; }
.bottleneck button { border: 1px solid #ef6a4d; }
.bottleneck button[aria-pressed="true"] { background: #7a1fa8; color: white; }

.suspects button { border: 1px solid #7db4ff; }
.score { margin-left: auto; color: #cbbd9f; }
.outcome.caught { color: #8fdcab; }

.workshop { width: min(380px, 94vw); }
.workshop h2 { margin-bottom: 10px; }
.glazes, .draft { display: grid; gap: 2px; margin-bottom: 12px; }
.glazes { grid-template-columns: repeat(8, 1fr); gap: 8px; }
.draft { grid-template-columns: repeat(8, 1fr); }
.swatch { min-width: 0; min-height: 0; padding: 0; aspect-ratio: 1; border-radius: 2px; box-shadow: inset 0 0 0 1px #ffffff30; }
.swatch[aria-pressed="true"] { outline: 2px solid #f1e6cc; outline-offset: 2px; }

/* These colors say which glaze or route a thing is, so a high-contrast theme only draws the lines round them. */
@media (forced-colors: active) {
  .swatch, .copy:not(.missing) { forced-color-adjust: none; }
  .swatch { outline: 0; box-shadow: inset 0 0 0 1px CanvasText; }
  .swatch[aria-pressed="true"] { outline: 3px solid CanvasText; }
  .swatch:focus-visible { box-shadow: inset 0 0 0 3px CanvasText, inset 0 0 0 6px Canvas; }
}

@media (max-width: 760px) {
  main { grid-template: minmax(0, 5fr) minmax(0, 4fr) / minmax(0, 1fr); }
  aside { border-left: 0; border-top: 3px double #b98c34; }
  .label { font-size: 9px; line-height: 12px; padding: 0 3px; }
}

@media (max-width: 760px), (max-height: 500px) {
  .caption { font-size: 11px; }
  .suspect { width: var(--small-diamond-width); }
}
