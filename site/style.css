@import "stet/look";
@palette { color: #ffc23c; gray: warm }

:root {
  --font-heading: "Iowan Old Style", "Palatino Linotype", Palatino, Georgia, serif;
  --gold: #ffc94a;
  --ivory: #fff4dc;
  --panel: rgb(16 20 48 / 0.92);
  --panel-width: min(20rem, 50vw - 5.5rem);
  --edge: 1rem;
  --kente: repeating-linear-gradient(90deg, #d9262c 0 18px, #ffc23c 0 30px, #11945a 0 48px, #ffc23c 0 60px);
}

html, body { margin: 0; height: 100%; overflow: hidden; background: #101430; }

main { position: fixed; inset: 0; display: grid; padding: var(--edge); gap: 0.5rem; }

canvas { position: fixed; inset: 0; width: 100%; height: 100%; touch-action: none; cursor: pointer; outline-offset: -3px; }

p, h1, h2 { margin: 0; }

.panel { padding: 1.1rem 1.1rem 0.9rem; border-radius: 4px 4px 12px 12px; color: var(--ivory); background: var(--kente) top / 100% 5px no-repeat, var(--panel); box-shadow: 0 6px 24px rgb(10 4 24 / 0.4); }
.panel p { font-size: 0.85rem; }

.titles { grid-area: titles; position: relative; display: flex; flex-direction: column; align-items: start; gap: 0.5rem; pointer-events: none; }
header { flex: none; box-sizing: border-box; max-width: 100%; max-height: 100%; }

/* A large font can make the title scroll, and only then does it keep touches from the picture. It
   has no scroll bar, which would wrap its lines, and so keep it scrolling after there's room. */
header { overflow-y: auto; scrollbar-width: none; animation: take-touches; animation-timeline: scroll(self); }
@keyframes take-touches { from, to { pointer-events: auto; } }

h1, h2 { font: 600 1.4rem/1.25 var(--font-heading); color: var(--gold); }
.dates, .who, .date { opacity: 0.75; }
.tally { margin-top: 0.35rem; font-variant-numeric: tabular-nums; }

aside { grid-area: card; position: relative; display: flex; flex-direction: column; align-items: end; outline: none; pointer-events: none; }
article { position: relative; box-sizing: border-box; width: 100%; overflow-y: auto; pointer-events: auto; }
.close { position: absolute; right: 0.4rem; top: 0.7rem; }
.panel .story { margin: 0.7rem 0 0.4rem; font: 1.15rem/1.45 var(--font-heading); }
.dateline { display: flex; flex-wrap: wrap; justify-content: end; align-items: center; column-gap: 0.25rem; }
.dateline .date { margin-right: auto; }
.dateline span { font-size: 0.75rem; line-height: 1.1; text-align: right; color: var(--gold); }
.dateline span:not(:empty) { flex: 1 1 4rem; }
.dateline button { height: 2rem; min-height: 0; margin: -0.35rem -0.4rem -0.35rem 0; padding: 0 0.4rem; font-size: 0.75rem; color: var(--ivory); }
.thread { margin-top: 0.7rem; padding-top: 0.6rem; border-top: 1px solid rgb(255 201 74 / 0.4); color: var(--gold); }
.leads { display: flex; flex-wrap: wrap; align-items: center; gap: 0.35rem; margin-top: 0.5rem; font-size: 0.8rem; }
.leads span { opacity: 0.75; }
.leads button { min-height: 2rem; height: auto; max-width: 100%; border-color: rgb(255 201 74 / 0.5); white-space: normal; color: var(--ivory); background: rgb(255 201 74 / 0.1); }
.leads button:hover { background: rgb(255 201 74 / 0.25); }
.hint { overflow: hidden; padding: 0.6rem 0.9rem; border-radius: 12px; font-size: 0.9rem; color: var(--ivory); background: var(--panel); }

.life { position: relative; display: flex; flex-direction: column; box-sizing: border-box; width: 100%; min-height: 0; outline: none; pointer-events: auto; }
.count { color: var(--gold); }
.chapters { margin: 0.4rem -0.5rem 0; overflow-y: auto; }
.chapters h3 { margin: 0.6rem 0.5rem 0.2rem; padding-bottom: 0.2rem; border-bottom: 1px solid rgb(255 201 74 / 0.4); font: italic 1rem var(--font-heading); color: var(--gold); }
.chapters ol { margin: 0; padding: 0; list-style: none; }
.chapters li { margin: 0; }
.chapters button { display: grid; width: 100%; padding: 0.4rem 0.5rem; border-radius: 8px; font-size: 0.8rem; text-align: left; outline-offset: -2px; }
.chapters button:hover, .chapters [aria-current="true"] { background: rgb(255 201 74 / 0.16); }
.chapters span { font: 0.92rem/1.35 var(--font-heading); }
.begin { margin: 0.3rem 0.5rem; }

/* The picture keeps whoever it was sent to show in here. */
.clearing { grid-area: clearing; pointer-events: none; }

/* While the picture has the keyboard, a ring marks its middle. */
.sight { display: none; position: fixed; left: 50%; top: calc(50% + 1.5rem); translate: -50%; padding: 0.2rem 0.6rem; border-radius: 8px; font-size: 0.75rem; white-space: nowrap; color: var(--ivory); background: var(--panel); pointer-events: none; }
.sight::before { content: ""; position: absolute; left: 50%; top: -1.5rem; translate: -50% -50%; width: 1.5rem; height: 1.5rem; border: 2px solid var(--ivory); border-radius: 50%; outline: 2px solid var(--panel); }
canvas:focus-visible + .sight { display: block; }
main:has(article) .sight { color: transparent; background: none; }

.controls { grid-area: controls; display: flex; justify-content: space-between; align-items: end; gap: 0.5rem; }
nav { position: relative; display: grid; grid-template-columns: repeat(6, auto); gap: 2px; padding: 4px; border-radius: 12px; background: var(--panel); }
nav button { height: auto; white-space: normal; border: 0; background: none; box-shadow: none; color: var(--ivory); }
nav button:hover { background: rgb(255 255 255 / 0.1); }
nav button:is([aria-pressed="true"], [aria-expanded="true"]) { background: rgb(255 201 74 / 0.16); color: var(--gold); }

.zoomable-buttons { position: relative; inset: 0; }
.zoom button { color: var(--ivory); background: var(--panel); }
.no-gpu { grid-area: clearing; place-self: center; position: relative; text-align: center; }
.no-gpu[role="alert"] { grid-column: 1 / -1; }

/* In high contrast, whatever is chosen has the viewer's own colors for that. */
@media (forced-colors: active) {
  :is(nav, .chapters) button:is([aria-current="true"], [aria-pressed="true"], [aria-expanded="true"]) {
    forced-color-adjust: none; background: Highlight; color: HighlightText; outline-color: HighlightText; outline-offset: -4px;
  }
}

/* ## Which window gets which layout

   Everything that depends on the window's size is from here on. It settles three things, each by
   itself: where the panels go, how roomy they are, and how the six buttons fit. Sizes are in ems,
   so that a larger font counts as a smaller window, except where a comment says why not.

   Window                Font   Places    Panels    Buttons
   1280 by 720           16     wide      roomy     icon beside word
   960 by 600            16     narrow    roomy     icon beside word
   768 by 1024           16     narrow    roomy     icon above word
   667 by 320            16     narrow    compact   icon above word
   667 by 320            24     wide      compact   icon above word
   390 by 800            16     stacked   compact   icon above word
   390 by 800            24     stacked   compact   two rows
*/

/* ### Where the panels go
   The panels, the buttons and the clearing each have a cell, so that none can cover another. */

/* Wide: the clearing is between the panels. This is also for a window too short for the next. */
main {
  --rows: "titles clearing card" minmax(0, 1fr);
  grid-template: var(--rows) "controls controls controls" auto / var(--panel-width) minmax(0, 1fr) var(--panel-width);
}

/* Narrow: there's little room between the panels, so the clearing takes in what's under a short
   one. The title and the hint are short, and his life and a card are tall. If both of those are
   open, the rows stay as in a wide window. */
@media (max-width: 72em) and (min-height: 20em) {
  /* Neither is open. */
  main:not(:has(.life, article)) {
    --rows:
      "titles   .        card" minmax(0, auto)
      "clearing clearing clearing" minmax(100px, 1fr);
  }

  /* Only a card is open. */
  main:has(article):not(:has(.life)) {
    --rows:
      "titles   .        card" minmax(0, auto)
      "clearing clearing card" minmax(100px, 1fr);
  }

  /* Only his life is open. */
  main:has(.life):not(:has(article)) {
    --rows:
      "titles   .        card" minmax(0, auto)
      "titles   clearing clearing" minmax(100px, 1fr);
  }
}

/* Stacked, in place of either of those: the card is below the middle, and the title or his life is
   above it. This is for an upright phone, and for any other window that's too narrow for panels
   side by side and tall enough to stack them. Its heights are in pixels, the 500 included, since
   the clearing and the zoom buttons need the same room at any font size. */
@media (max-width: 47.5em) and (orientation: portrait), (max-width: 32em) and (min-height: 500px) {
  main {
    grid-template:
      "titles   titles" auto
      "clearing zoom" 1fr
      "card     card" minmax(0, auto)
      "nav      nav" auto / minmax(0, 1fr) auto;
  }

  .controls { display: contents; }
  nav { grid-area: nav; }
  .zoom { grid-area: zoom; }
  .zoomable-buttons { flex-direction: column; gap: 4px; }
  .zoom button { width: 32px; height: 32px; }

  /* His life gives up the height of the three zoom buttons, which the clearing is beside. */
  .life { max-height: calc(50dvh - 104px); }

  /* The title gives up less, so that all of it shows at the usual font size in 320 by 454. */
  header { max-height: calc(50dvh - 80px); }

  /* The card gives up 68 pixels to the row of buttons and its margins, and 20 to the middle. */
  article { max-height: calc(50dvh - 88px); }
  aside { align-items: start; }
}

/* ### How roomy the panels are */

/* Compact: the print and the margins are smaller, and his life takes the title's place. */
@media (max-width: 47.5em), (max-height: 31.25em) {
  :root { --panel-width: min(20rem, 50vw - 4.5rem); --edge: 0.5rem; }
  main:has(.life) header { display: none; }
  .panel { padding: 0.8rem 0.9rem 0.6rem; }
  h1, h2 { font-size: 1.15rem; }
  .tally { margin: 0; }
  .panel .story { margin: 0.35rem 0 0.15rem; font-size: 1rem; line-height: 1.35; }
  .thread { margin-top: 0.35rem; padding-top: 0.3rem; }
  .leads { gap: 0.25rem; margin-top: 0.25rem; font-size: 0.75rem; }
  .leads button { padding: 0 0.5rem; font-size: 0.75rem; }
  .hint { font-size: 0.72rem; }
}

/* ### How the six buttons fit */

/* Each has its icon above its word. */
@media (max-width: 54em), (max-height: 31.25em) {
  nav { flex: auto; }
  nav button { flex-direction: column; justify-content: start; gap: 2px; padding: 6px 2px; font-size: 0.68rem; }
}

/* Even so they won't go in one row. They take two, so a card takes the title's place. */
@media (width < 20em) {
  main:has(article) header { display: none; }
  nav { display: flex; flex-wrap: wrap; }
  nav button { flex: 1 0 26%; flex-direction: row; justify-content: center; gap: 0.25rem; min-width: max-content; min-height: 40px; padding: 0 0.2rem; }
}
