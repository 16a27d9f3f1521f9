.scores { display: flex; justify-content: space-between; gap: 0.5rem; margin: 0; text-align: center; }
.scores div { flex: auto; padding: 0.35rem 0.4rem; border-radius: 0.6rem; background: var(--muted); }
.scores .queue { background: var(--glow); }
.scores dt { font-size: 0.72rem; font-weight: 600; color: var(--muted-foreground); }
.scores dd { margin: 0; font: 700 1.4rem/1.2 var(--font-heading); font-variant-numeric: lining-nums; }
.headcount strong { font: 700 1.5rem var(--font-heading); }
button[aria-pressed="true"] { background: var(--gold); color: #4a3200; }
