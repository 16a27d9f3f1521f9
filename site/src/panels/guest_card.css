.guest-card { display: grid; gap: 0.5rem; }
header { display: flex; align-items: center; gap: 0.6rem; }
header .portrait { width: 2.7rem; }
hgroup { flex: 1; }
header hgroup p { margin: 0; font-size: 0.8rem; color: var(--muted-foreground); }

figure { position: relative; margin: 0; border-radius: 0.5rem; }
figure:has(:focus-visible) { outline: 2px solid var(--ring); }
figcaption { min-height: 2.4rem; margin-top: 0.35rem; font-size: 0.8rem; color: var(--muted-foreground); }

blockquote { margin: 0; padding: 0.7rem 0.85rem; border: 0; border-radius: 0.7rem; background: var(--muted); color: inherit; }
blockquote strong { display: block; font: 700 1.1rem var(--font-heading); }
blockquote p { margin-top: 0.25rem; font-size: 0.875rem; line-height: 1.45; }

.hint { margin-bottom: 0.3rem; text-align: center; font-size: 0.875rem; color: var(--muted-foreground); }
.lineup { display: grid; grid-template-columns: repeat(auto-fit, minmax(max(2.9rem, 100% / var(--columns) - 1px), 1fr)); }

.lineup button {
  position: relative;
  display: grid;
  justify-items: center;
  gap: 0;
  padding: 0.05rem 0;
  border-radius: 0.5rem;
  font-size: 0.66rem;
  line-height: 1.1;
}

.lineup button:hover { background: var(--muted); }
.lineup button[aria-pressed="true"] { background: var(--glow); box-shadow: inset 0 0 0 2px var(--gold); }
.lineup .portrait { width: 1.55rem; height: 1.55rem; }
.expected .portrait, .turned_away .portrait { filter: grayscale(1); opacity: 0.5; }
.turned_away span { text-decoration: line-through; }
.heart { position: absolute; top: 0; left: calc(50% + 0.6rem); font-size: 0.8rem; color: #e8365d; }
