.verdict h2 { margin-bottom: 0.4rem; }
.verdict.perfect { padding: 0.8rem; border-radius: 0.7rem; background: var(--glow); box-shadow: inset 0 0 0 2px var(--gold); }
.tips { display: grid; gap: 0.3rem; margin: 0; padding-left: 1.1rem; font-size: 0.85rem; line-height: 1.35; }
.tips li { margin: 0; }
.onward { flex: none; }

.blurb { display: grid; justify-content: start; gap: 0; width: 100%; padding: 0.3rem 0.5rem; border-radius: 0.5rem; text-align: left; }
.blurb:hover { background: var(--muted); }
.blurb strong { font: italic 600 1rem var(--font-heading); }
.blurb small { color: var(--muted-foreground); }
