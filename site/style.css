@import "stet/look";
@palette { color: #ffc23c; gray: warm }

:root {
  --font-heading: "Iowan Old Style", "Palatino Linotype", Palatino, Georgia, serif;
  --gold: #ffc94a;
  --ivory: #fff4dc;
  --panel: rgb(16 20 48 / 0.92);
  --kente: repeating-linear-gradient(90deg, #d9262c 0 18px, #ffc23c 0 30px, #11945a 0 48px, #ffc23c 0 60px);
}

html, body { margin: 0; height: 100%; overflow: hidden; background: #101430; }

canvas { position: fixed; inset: 0; width: 100%; height: 100%; touch-action: none; cursor: pointer; outline-offset: -3px; }

nav { position: fixed; left: 1rem; bottom: 1rem; display: flex; gap: 2px; padding: 4px; border-radius: 12px; background: var(--panel); }
nav button { border: 0; background: none; box-shadow: none; color: var(--ivory); }
nav button:hover { background: rgb(255 255 255 / 0.1); }
nav button[aria-pressed="true"] { background: rgb(255 201 74 / 0.16); color: var(--gold); }

.zoom { position: fixed; right: 0.5rem; bottom: 0.5rem; }
.no-gpu { position: fixed; inset: 45% 1rem auto; text-align: center; }

@media (max-width: 760px) {
  nav { inset: auto 0.5rem 0.5rem; }
  nav button { flex: auto; flex-direction: column; gap: 2px; height: auto; padding: 6px 0; font-size: 0.68rem; }
  .zoom { right: 0; bottom: 4rem; }
}
