.toolbox { display: grid; gap: 0.5rem; }
.toolbox.with-lamp { --tool-width: 3.2rem; }
.tip { margin: 0; text-align: center; font-size: 0.875rem; color: var(--muted-foreground); }
.tip strong { color: var(--foreground); }
.shelves { display: flex; flex-wrap: wrap; justify-content: center; gap: 0.25rem 1rem; }
.shelf { display: flex; flex-wrap: wrap; justify-content: center; gap: 2px; }

.tool {
  position: relative;
  display: grid;
  justify-items: center;
  gap: 0;
  width: var(--tool-width, 3.4rem);
  padding: 0.45rem 0 0.3rem;
  border-radius: 0.7rem;
  font-size: 0.72rem;
  font-weight: 600;
}

.tool:hover { background: var(--muted); }
.tool[aria-pressed="true"] { background: var(--glow); box-shadow: inset 0 0 0 2px var(--gold); }
.tool > :global(svg) { width: 2.6rem; height: 2.6rem; }
.tool > .glyph { padding: 0.5rem; box-sizing: border-box; }

.tool small {
  position: absolute;
  top: 0.15rem;
  right: 0.1rem;
  display: grid;
  place-items: center;
  width: 1.15rem;
  height: 1.15rem;
  border-radius: 50%;
  background: var(--gold);
  color: #4a3200;
  font-size: 0.65rem;
  font-weight: 700;
}

.tool small.placed { background: #2f8f57; color: #fff; }
.tool small.dear { background: var(--muted); color: var(--muted-foreground); }

@media (max-width: 66rem) {
  .shelves { column-gap: 0.4rem; }
  .shelf { gap: 0; }
  /* A shelf has up to eight tools, and keeps them in one row on a phone. */
  .tool { width: min(2.75rem, (100vw - 1.75rem) / 8); font-size: min(0.6rem, 2.5vw); }
  .tool > :global(svg) { width: 2.2rem; height: 2.2rem; }
  .tip { min-height: 2lh; font-size: 0.8rem; }
}
