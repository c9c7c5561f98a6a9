@import "stet/look";

@palette { color: #f4b95c }

/* It's always dusk here, so the page doesn't follow the device's light or dark. */
:root {
  --night: #121a2b;
  --panel: #1b2539;
  --raised: #27334c;
  --edge: #3a4866;
  --cream: #f5ecd8;
  --dim: #aeb8cd;
  --lamp: #ffcf70;
  --ink: #1d1a26;
  --font-heading: "Iowan Old Style", "Palatino Linotype", Palatino, Georgia, serif;
  --radius: 10px;
  --background: var(--night);
  --foreground: var(--cream);
  --card: var(--panel);
  --popover: var(--raised);
  --secondary: var(--raised);
  --muted: var(--raised);
  --accent: var(--edge);
  --border: var(--edge);
}

body { background: var(--night) }

.page {
  display: grid;
  grid-template: auto minmax(0, 1fr) / minmax(0, 1fr);
  gap: 10px;
  height: 100dvh;
  min-height: 640px;
  padding: 10px 16px 14px;
  background: var(--night);
  color: var(--cream);
}

.masthead { display: flex; flex-wrap: wrap; align-items: center; justify-content: space-between; gap: 8px 16px }
.masthead .actions { display: flex; justify-content: end; gap: 2px }
.masthead h1 { margin: 0; font-size: 1.5rem; font-weight: 600; font-style: italic }

main {
  display: grid;
  grid-template: "stage side" minmax(0, 1fr) "song song" auto / minmax(0, 1fr) clamp(320px, 29vw, 420px);
  gap: 10px;
}

.stage { grid-area: stage; position: relative; overflow: hidden; border-radius: 16px }

/* Each note has one color, wherever it's shown. */
.note-doh { --note: #ff8f87 }
.note-re { --note: #ffb46b }
.note-mi { --note: #f5e277 }
.note-fa { --note: #a3dd85 }
.note-sol { --note: #6fdad0 }
.note-la { --note: #8db9ff }
.note-ti { --note: #c5a2ff }
.note-high_doh { --note: #ffb3df }

.pip {
  min-width: 27px;
  padding: 0 5px;
  border-radius: 9px;
  background: var(--note);
  color: var(--ink);
  font-size: 0.75rem;
  font-weight: 700;
  line-height: 17px;
  text-align: center;
}

/* A friend's title or syllable may be one long word. */
h2, h3, blockquote { overflow-wrap: anywhere }
h2, h3 { font-family: var(--font-heading); letter-spacing: 0 }

/* On a narrow screen the page scrolls, and the map stays in sight above it. */
@media (max-width: 860px) {
  .page { height: auto; padding: 8px }
  .masthead { gap: 8px }
  .masthead h1 { font-size: 1.3rem }
  .masthead .actions { flex-wrap: wrap; justify-content: center; margin-inline: auto }
  .masthead > :not(.actions) { flex: 1 0 100%; justify-content: center; text-align: center }
  main { display: flex; flex-direction: column; gap: 8px }
  .stage { order: -1; background: var(--night); border-radius: 12px }
}

@media (max-width: 860px) and (min-height: 600px) {
  .stage { position: sticky; top: 0; z-index: 1 }
}
