@import "stet/look";

@palette { color: #d6384b; gray: warm }

:root {
  --font-heading: "Iowan Old Style", "Palatino Linotype", Georgia, serif;
  --radius: 0.7rem;
  --gold: #f6c445;
  --glow: light-dark(#fff2c9, #4a3d1e);
  --paper: light-dark(#fffdf8, #26222f);
  --sky: light-dark(#a9dcf5, #232552);
  --horizon: light-dark(#fdf0d9, #6b4569);
}

body { background: light-dark(#f8efdf, #18151f); }
h1, h2, h3, p { margin: 0; }

.page {
  display: grid;
  grid-template: auto minmax(0, 1fr) / minmax(0, 1fr);
  gap: 0.6rem;
  height: 100dvh;
  min-height: 36rem;
  padding: 0.6rem 0.9rem 0.9rem;
}

.masthead { display: flex; flex-wrap: wrap; align-items: center; gap: 0.5rem 1rem; }
.masthead hgroup { margin-right: auto; }
.extras { display: flex; }
.masthead h1 { font-size: 1.7rem; line-height: 1.1; }
.masthead em { color: var(--primary-text); }
.masthead p { margin: 0; font-size: 0.85rem; color: var(--muted-foreground); }

.venue {
  display: grid;
  height: 100%;
  margin: 0;
  padding: 0;
  grid-template: "stage side" minmax(0, 1fr) "dock side" auto / minmax(0, 1fr) 21.5rem;
  gap: 0.6rem;
}

.stage, .dock, .side { border-radius: 1rem; box-shadow: 0 1px 3px #40280a26; }
.dock, .side { background: var(--paper); }
.dock { grid-area: dock; display: grid; align-content: center; min-height: 7.5rem; padding: 0.5rem 0.75rem; }

.side {
  grid-area: side;
  display: flex;
  flex-direction: column;
  gap: 0.9rem;
  padding: 1rem 1.1rem;
  overflow-y: auto;
}

.opener { flex: none; min-height: 2.6rem; font-size: 1rem; }
.side h2 { font: 700 1.45rem/1.2 var(--font-heading); }
.side header p { margin-top: 0.2rem; font-size: 0.9rem; }

.side h3 {
  margin-bottom: 0.4rem;
  font: 700 0.72rem var(--font-sans);
  letter-spacing: 0.07em;
  text-transform: uppercase;
  color: var(--muted-foreground);
}

.stage {
  grid-area: stage;
  position: relative;
  container-type: size;
  overflow: hidden;
  background: linear-gradient(var(--sky), var(--horizon));
}

.stage.night { background: linear-gradient(#080b28, #1a1d55 55%, #4a3370); }

/* These are dark by day, and would be lost against the night. */
.night .reveal-line path { stroke: #fff; }
.night .marker path { stroke: #d9dcff; stroke-width: 1.5; }

/* They share a row, so that the words on the left wrap before they reach the buttons. */
.corners {
  position: absolute;
  inset: 0.7rem 0.7rem auto;
  z-index: 1;
  display: flex;
  align-items: start;
  justify-content: space-between;
  gap: 0.3rem;
  pointer-events: none;
}

.corner { display: flex; gap: 0.3rem; }
.corner.left {
  padding: 0.15rem 0.7rem;
  border-radius: 0.7rem;
  background: color-mix(in srgb, var(--paper) 70%, transparent);
}

.corner.right { flex: none; pointer-events: auto; }

@media (max-width: 78rem) {
  .masthead hgroup { flex: 1; }
  .extras span { position: absolute; width: 1px; overflow: hidden; clip-path: inset(50%); }
}

@media (max-width: 56rem) {
  .page { height: auto; padding-inline: 0.5rem; }
  .venue { grid-template: "stage" auto "dock" auto "side" auto / minmax(0, 1fr); }
  .stage { aspect-ratio: 5 / 4; }
  .dock { padding-inline: 0.3rem; }
  .masthead { gap: 0.3rem 0; }
  .masthead h1 { font-size: 1.5rem; }
  .masthead p { font-size: 0.72rem; }
}

@media (max-width: 24rem) {
  .corner.left { padding-inline: 0.5rem; font-size: 0.8rem; line-height: 1.1; }
  .corner.left p strong { font-size: 1.2rem; }
}

@media (max-width: 22rem) {
  .masthead h1 { font-size: 1.35rem; }
}

@media (prefers-reduced-motion: reduce) {
  svg * { animation: none !important; }
}
