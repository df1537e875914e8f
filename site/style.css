@import "stet/look";
@palette { color: #ffc23c; gray: warm }

:root {
  --font-heading: "Iowan Old Style", "Palatino Linotype", Palatino, Georgia, serif;
  --gold: #ffc94a;
  --ivory: #fff4dc;
  --panel: rgb(16 20 48 / 0.92);
  --panel-width: min(20rem, 50vw - 5.5rem);
  --kente: repeating-linear-gradient(90deg, #d9262c 0 18px, #ffc23c 0 30px, #11945a 0 48px, #ffc23c 0 60px);
}

html, body { margin: 0; height: 100%; overflow: hidden; background: #101430; }

canvas { position: fixed; inset: 0; width: 100%; height: 100%; touch-action: none; cursor: pointer; outline-offset: -3px; }

p, h1, h2 { margin: 0; }

.panel { padding: 1.1rem 1.1rem 0.9rem; border-radius: 4px 4px 12px 12px; color: var(--ivory); background: var(--kente) top / 100% 5px no-repeat, var(--panel); box-shadow: 0 6px 24px rgb(10 4 24 / 0.4); }
.panel p { font-size: 0.85rem; }

.titles { position: fixed; left: 1rem; top: 1rem; display: flex; flex-direction: column; gap: 0.5rem; max-height: calc(100dvh - 5.5rem); pointer-events: none; }
header { box-sizing: border-box; max-width: var(--panel-width); }
h1, h2 { font: 600 1.4rem/1.25 var(--font-heading); color: var(--gold); }
.dates, .who, .date { opacity: 0.75; }
.tally { margin-top: 0.35rem; font-variant-numeric: tabular-nums; }

aside { position: fixed; right: 1rem; top: 1rem; outline: none; }
article { position: relative; box-sizing: border-box; width: var(--panel-width); max-height: calc(100dvh - 5.5rem); overflow-y: auto; }
.close { position: absolute; right: 0.4rem; top: 0.7rem; }
.panel .story { margin: 0.7rem 0 0.4rem; font: 1.15rem/1.45 var(--font-heading); }
.dateline { display: flex; flex-wrap: wrap; justify-content: end; align-items: center; column-gap: 0.25rem; }
.dateline .date { margin-right: auto; }
.dateline span { font-size: 0.75rem; line-height: 1.1; text-align: right; color: var(--gold); }
.dateline span:not(:empty) { flex: 1 1 4rem; }
.dateline button { height: 2rem; min-height: 0; margin: -0.35rem -0.4rem -0.35rem 0; padding: 0 0.4rem; font-size: 0.75rem; color: var(--ivory); }
.thread { margin-top: 0.7rem; padding-top: 0.6rem; border-top: 1px solid rgb(255 201 74 / 0.4); color: var(--gold); }
.leads { display: flex; flex-wrap: wrap; align-items: center; gap: 0.35rem; margin-top: 0.5rem; font-size: 0.8rem; }
.leads span { opacity: 0.75; }
.leads button { min-height: 2rem; height: auto; max-width: 100%; border-color: rgb(255 201 74 / 0.5); white-space: normal; color: var(--ivory); background: rgb(255 201 74 / 0.1); }
.leads button:hover { background: rgb(255 201 74 / 0.25); }
.hint { padding: 0.6rem 0.9rem; border-radius: 12px; font-size: 0.9rem; color: var(--ivory); background: var(--panel); }
aside:has(.hint) { pointer-events: none; }

.life { position: relative; display: flex; flex-direction: column; box-sizing: border-box; width: var(--panel-width); min-height: 0; outline: none; pointer-events: auto; }
.count { color: var(--gold); }
.chapters { margin: 0.4rem -0.5rem 0; overflow-y: auto; }
.chapters h3 { margin: 0.6rem 0.5rem 0.2rem; padding-bottom: 0.2rem; border-bottom: 1px solid rgb(255 201 74 / 0.4); font: italic 1rem var(--font-heading); color: var(--gold); }
.chapters ol { margin: 0; padding: 0; list-style: none; }
.chapters li { margin: 0; }
.chapters button { display: grid; width: 100%; padding: 0.4rem 0.5rem; border-radius: 8px; font-size: 0.8rem; text-align: left; outline-offset: -2px; }
.chapters button:hover, .chapters [aria-current="true"] { background: rgb(255 201 74 / 0.16); }
.chapters span { font: 0.92rem/1.35 var(--font-heading); }
.begin { margin: 0.3rem 0.5rem; }

/* No panel covers this, and it's where the picture keeps someone who is followed. */
.clearing { position: fixed; inset: 1rem calc(var(--panel-width) + 1rem) 5rem; pointer-events: none; }

/* While the picture has the keyboard, a ring marks its middle. */
.sight { display: none; position: fixed; left: 50%; top: calc(50% + 1.5rem); translate: -50%; padding: 0.2rem 0.6rem; border-radius: 8px; font-size: 0.75rem; white-space: nowrap; color: var(--ivory); background: var(--panel); pointer-events: none; }
.sight::before { content: ""; position: absolute; left: 50%; top: -1.5rem; translate: -50% -50%; width: 1.5rem; height: 1.5rem; border: 2px solid var(--ivory); border-radius: 50%; outline: 2px solid var(--panel); }
canvas:focus-visible + .sight { display: block; }
main:has(article) .sight { color: transparent; background: none; }

nav { position: fixed; left: 1rem; bottom: 1rem; display: flex; gap: 2px; padding: 4px; border-radius: 12px; background: var(--panel); }
nav button { border: 0; background: none; box-shadow: none; color: var(--ivory); }
nav button:hover { background: rgb(255 255 255 / 0.1); }
nav button:is([aria-pressed="true"], [aria-expanded="true"]) { background: rgb(255 201 74 / 0.16); color: var(--gold); }

.zoom { position: fixed; right: 0.5rem; bottom: 0.5rem; }
.zoom button { color: var(--ivory); background: var(--panel); }
.no-gpu { position: fixed; inset: 45% 1rem auto; z-index: 1; width: fit-content; margin: auto; text-align: center; }

@media (max-width: 760px), (max-height: 500px) {
  :root { --panel-width: min(20rem, 50vw - 4.5rem); }
  .titles { left: 0.5rem; top: 0.5rem; }
  main:has(.life) header { display: none; }
  .panel { padding: 0.8rem 0.9rem 0.6rem; }
  h1, h2 { font-size: 1.15rem; }
  .tally { margin: 0; }
  aside { right: 0.5rem; top: 0.5rem; }
  article, .titles { max-height: calc(100dvh - 5rem); }
  .panel .story { margin: 0.35rem 0 0.15rem; font-size: 1rem; line-height: 1.35; }
  .thread { margin-top: 0.35rem; padding-top: 0.3rem; }
  .leads { gap: 0.25rem; margin-top: 0.25rem; font-size: 0.75rem; }
  .leads button { padding: 0 0.5rem; font-size: 0.75rem; }
  .hint { font-size: 0.72rem; }
  nav { inset: auto 8rem 0.5rem 0.5rem; }
  nav button { flex: auto; flex-direction: column; gap: 2px; height: auto; padding: 6px 0; font-size: 0.68rem; }
  .zoom { right: 0; }
}

/* On a phone that's held upright, the card is below the middle, and his life is above it. */
@media (max-width: 760px) and (orientation: portrait) {
  header { max-width: calc(100vw - 8rem); }
  aside { inset: auto auto 4.5rem 0.5rem; }
  article { width: calc(100vw - 1rem); max-height: calc(50dvh - 5.5rem); }
  .clearing { inset: min(12rem, 50dvh - 6rem) calc(50vw - 4rem) calc(50dvh - 0.75rem); }
  nav { right: 0.5rem; }
  .zoom { top: 3rem; bottom: auto; }
  .life { width: calc(100vw - 1rem); max-height: calc(50dvh - 6.5rem); }
  main:has(.life) .clearing { top: calc(50dvh - 6rem); }
  main:has(.life) .zoom { top: calc(50dvh - 2.5rem); }
}
