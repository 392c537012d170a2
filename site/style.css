@import "stet/look";
@palette { color: #e3b465; gray: cool }

:root { color-scheme: dark; --background: light-dark(white, #090a11); --muted: light-dark(#f3f3f6, #1a1e31); --secondary: var(--muted); --font-size: 14px; --brass: #e3b465; --ink: #dfe3f0; --faint: #929ab4; --rule: #1f2336; }
html, body { margin: 0; height: 100%; background: #090a11; color: var(--ink); }

/* The table takes the height that's left. In a short window it keeps 240px, and the page scrolls. */
main {
  display: grid;
  grid-template: "header aside" auto "stage aside" minmax(240px, 1fr) "footer aside" auto / minmax(0, 1fr) clamp(20rem, 33vw, 40rem);
  height: 100dvh;
}

/* The title and the choice of tables */
main > header { grid-area: header; display: flex; flex-wrap: wrap; align-items: center; justify-content: space-between; gap: 0.3rem 1rem; padding: 0.8rem 1.25rem 0; }
h1 { margin: 0; font: 400 1.45rem/1.2 Georgia, "Iowan Old Style", serif; letter-spacing: 0; }
h1 em { color: var(--brass); }
nav { display: flex; flex-wrap: wrap; gap: 1px; }
nav button { color: var(--faint); padding-inline: 0.55rem; }
nav button[aria-pressed=true] { color: var(--brass); background: #e3b4651c; }
nav .tour { margin-left: 0.5rem; border: 1px solid var(--rule); border-radius: 1rem; }

/* The table */
.stage { grid-area: stage; position: relative; container-type: size; touch-action: none; user-select: none; -webkit-user-select: none; }
canvas { position: absolute; inset: 0; width: 100%; height: 100%; }
.stage { cursor: crosshair; overflow: hidden; }
.no-gpu { position: absolute; inset: 40% 1rem auto; text-align: center; }

/* This layer has the shape of `shown` in framing.stet. */
.handles { position: absolute; inset: 0; margin: auto; width: min(100cqw, 100cqh * 3.5 / 2.56); height: min(100cqh, 100cqw * 2.56 / 3.5); pointer-events: none; }
.handle, .focus, .held { position: absolute; translate: -50% -50%; }
.focus { color: #fff9; font: 300 18px/1 sans-serif; }
.held { z-index: 1; padding: 1px 2px; border-radius: 3px; background: #090a11d9; font-size: clamp(9px, 1.4cqw, 13px); line-height: 1.1; font-variant-numeric: tabular-nums; }
.held.inside { font-size: clamp(9px, min(1.4cqw, 1.9cqh), 13px); }
.handle { --size: 12px; display: grid; place-items: center; box-sizing: border-box; width: var(--size); height: var(--size); min-height: 0; padding: 0; border: 1px solid var(--brass); border-radius: 50%; background: #1a120c; color: var(--brass); font: 600 10px/1 system-ui, sans-serif; cursor: grab; pointer-events: auto; transition: scale 0.12s; }
.handle::after { content: ""; position: absolute; inset: -8px; border-radius: 50%; }
.handle:hover, .handle:focus-visible { scale: 1.25; }
.handle.cushion { --size: 19px; }
.handle.corner { border-radius: 2px; }
.handle.center { height: auto; aspect-ratio: 1; scale: 1; border: 0; background: none; }
.handle.center::after { inset: 0; }
.handle.edge { --size: 9px; cursor: ew-resize; }
.handle.striker { --size: 20px; border: 2px solid white; background: none; box-shadow: 0 0 0 1px #0008; }
.handle.aim { --size: 16px; border: 0; background: none; }
.handle.aim::before { content: ""; position: absolute; inset: 0; background: white; clip-path: polygon(100% 50%, 5% 8%, 28% 50%, 5% 92%); }
.stage.erasing .handle { pointer-events: none; }

main > footer { grid-area: footer; display: grid; gap: 0.5rem; padding: 0 1.25rem 0.6rem; }
.caption { margin: 0; min-height: 1.4em; text-align: center; font: italic 1.05rem/1.4 Georgia, "Iowan Old Style", serif; color: #c5cadd; }
.advice { margin: 0; text-align: center; color: var(--faint); font-size: 0.85rem; }
.toolbar { display: flex; flex-wrap: wrap; justify-content: center; gap: 0.5rem 1.5rem; }
.toolbar .row { --gap: 0.25rem; }

/* The timeline. Its row of notes keeps one height, since resizing the table wipes the trails. */
.timeline { display: grid; grid-template: auto 1rem / auto minmax(0, 1fr) auto auto; align-items: center; gap: 0 0.25rem; padding-top: 3px; }
.track { position: relative; display: grid; }
.track input { width: 100%; margin: 0; }
.turns { position: absolute; inset: 50% 8px auto; }
.turns button { position: absolute; bottom: 6px; translate: -50%; width: 14px; height: 14px; min-height: 0; padding: 0; cursor: pointer; }
.turns button::before { content: ""; position: absolute; inset: 4px 2px 0; background: var(--ink); clip-path: polygon(0 0, 100% 0, 50% 100%); }
.timeline form { display: flex; flex-flow: row; align-items: center; gap: 0.25rem; }
.timeline form input { width: 5rem; }
.timeline p { grid-area: 2 / 1 / 3 / 4; margin: 0; font-size: 0.8rem; line-height: 1.1; font-variant-numeric: tabular-nums; }
.progress { color: var(--faint); text-align: center; }
.progress span { color: var(--brass); }
.timeline .refusal { grid-column-end: 5; align-self: end; color: #ff9d8f; text-align: right; }
.timeline:has(.refusal) .progress { visibility: hidden; }

/* The panel */
aside { grid-area: aside; overflow-y: auto; background: #0d0f1a; border-left: 1px solid var(--rule); }
aside section { display: grid; gap: 0.55rem; padding: 0.9rem 1.1rem; border-bottom: 1px solid var(--rule); }
aside section:last-child { border: 0; }
h2 { margin: 0; font: 400 1.1rem/1.2 Georgia, "Iowan Old Style", serif; letter-spacing: 0; }
h2 small { margin-left: 0.5rem; color: var(--faint); font-size: 0.85rem; font-style: italic; }

.map { display: grid; grid-template: "angles plot" auto ". rim" auto / auto minmax(0, 1fr); gap: 0.25rem 0.35rem; font-size: 0.7rem; line-height: 1; color: var(--faint); user-select: none; -webkit-user-select: none; }
.angles { grid-area: angles; display: flex; flex-direction: column; justify-content: space-between; margin-block: -0.5em; text-align: right; }
.plot { grid-area: plot; position: relative; aspect-ratio: 4 / 3; touch-action: none; cursor: crosshair; }
.rim { grid-area: rim; display: flex; color: var(--brass); font-weight: 600; }
.rim span { overflow: hidden; text-align: center; }

.note { display: flex; align-items: center; justify-content: space-between; gap: 0.5rem; min-height: 2rem; }
.note p { margin: 0; color: var(--faint); font-variant-numeric: tabular-nums; }
#verdict { color: var(--ink); }
#lit, #verdict.repeating { color: var(--brass); }
.fine-print { margin: -0.3rem 0 0; color: var(--faint); font-size: 0.8rem; line-height: 1.35; }

.counts { display: grid; grid-template-columns: repeat(2, 1fr); gap: 0.3rem 0.5rem; margin: 0; }
.counts div { display: block; }
.counts dt { color: var(--faint); font-size: 0.8rem; font-weight: 400; }
.counts dd { margin: 0; font-size: 1.3rem; font-variant-numeric: tabular-nums; }
@media (min-width: 1400px) { .counts { grid-template-columns: 4fr 4fr 5fr 5fr; } }
meter { width: 100%; height: 4px; }

.sliders { display: grid; gap: 0.4rem; }
.sliders label { display: flex; align-items: center; gap: 0.5rem; font-weight: 400; }
.sliders span { flex: 0 0 3.9rem; }
.sliders input { flex: 1; min-width: 0; }
.reading { color: var(--faint); text-align: right; font-variant-numeric: tabular-nums; }

dialog { width: min(36rem, 92vw); background: #121524; }
dialog h2 { margin-bottom: 1.2rem; outline: none; }

@media (max-width: 820px) {
  main { grid-template: "header" auto "stage" min(76vw, 80dvh) "footer" auto "aside" auto / minmax(0, 1fr); height: auto; }
  aside { border-left: 0; border-top: 1px solid var(--rule); }
  .timeline { grid-template: auto auto / auto minmax(0, 1fr) 6rem auto; }
  .track { grid-column: 2 / 4; }
  .timeline form { grid-area: 2 / 3 / 3 / 5; justify-content: end; }
  .timeline form input { flex: 1; min-width: 0; }
  .timeline .progress, .timeline .refusal { grid-column-end: 3; align-self: center; text-align: left; }
  .caption { min-height: 2.8em; font-size: 0.95rem; }
}
