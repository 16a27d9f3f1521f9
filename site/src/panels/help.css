.help { width: 44rem; max-width: calc(100vw - 1.5rem); font-size: 0.9rem; }
header { display: flex; align-items: center; justify-content: space-between; }
.columns { margin-top: 0.9rem; }
h3 { font-size: 0.95rem; }
p + h3 { margin-top: 0.9rem; }
section ul { margin: 0.3rem 0 0; padding-left: 1.1rem; }
.night-rules { margin: 0.3rem 0 0.9rem; padding-left: 1.1rem; }
.help :global(dl.shortcuts) { display: grid; grid-template-columns: repeat(auto-fill, minmax(12rem, 1fr)); gap: 0 1.5rem; }

.bubble-key { margin: auto 0 0; padding: 0; list-style: none; font-size: 0.8rem; color: var(--muted-foreground); }
.bubble-key li { display: flex; align-items: center; gap: 0.4rem; margin: 0.15rem 0; }
.bubble-key svg { width: 1.7rem; }
