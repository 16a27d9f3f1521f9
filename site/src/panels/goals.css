.stars { color: light-dark(#c98600, var(--gold)); letter-spacing: 0.08em; }
.goals { display: grid; gap: 0.15rem; margin: 0; padding: 0; list-style: none; font-size: 0.875rem; }
.goals li { display: flex; gap: 0.45rem; margin: 0; }
.goals .earned { font-weight: 600; }

.venues { gap: 0.3rem; margin: 0; border: 0; box-shadow: none; }

.venues :global([role="tab"]) {
  display: grid;
  flex: auto;
  justify-items: center;
  gap: 0;
  height: auto;
  padding: 0.25rem 0.7rem;
  border: 0;
  border-radius: 0.7rem;
  box-shadow: none;
  font-size: 0.85rem;
  line-height: 1.25;
}

.venues :global([aria-selected="true"]) { background: var(--paper); box-shadow: 0 1px 3px #40280a26; }

.trophies { display: flex; justify-content: center; gap: 0 0.45em; }
.trophies > span { position: relative; display: flex; align-items: center; gap: 0.15em; }
.trophies :global(svg) { width: 0.9em; height: 0.9em; }
.trophies .stars { letter-spacing: 0; }
.trophies .other { opacity: 0.65; }

@media (max-width: 56rem) {
  .times { order: 1; display: flex; width: 100%; }
  .trophies { font-size: 0.7rem; }
  .times button { flex: 1; }
  .venues { order: 1; width: 100%; }
  .venues :global([role="tab"]) { padding-inline: 0.3rem; font-size: 0.78rem; white-space: normal; }
}

@media (max-width: 22rem) {
  .venues { gap: 0; }
  .venues :global([role="tab"]) { padding-inline: 0.2rem; font-size: 0.72rem; }
}
