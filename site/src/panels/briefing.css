.line-state, .unlit-count { font-size: 0.875rem; color: var(--muted-foreground); }
.line-state.broken { padding: 0.6rem 0.8rem; border-radius: 0.6rem; background: var(--glow); color: var(--foreground); }
.night-state { display: flex; flex-wrap: wrap; align-items: center; justify-content: space-between; gap: 0.4rem; margin-top: -0.6rem; }
.purse strong { font: 700 1.5rem var(--font-heading); }

.purse::before {
  content: "";
  display: inline-block;
  width: 1.05rem;
  height: 1.05rem;
  margin-right: 0.4rem;
  border-radius: 50%;
  background: var(--gold);
  box-shadow: inset 0 0 0 2.5px #d99a12;
}

.note { font-size: 0.8rem; color: var(--muted-foreground); }
.trail-key { padding-left: 0.6rem; border-left: 0.35rem solid; border-image: linear-gradient(#e94035, #e9d735, #35e953) 1; }

.reveals { margin: 0; padding: 0; list-style: none; }
.reveals li { display: flex; align-items: center; gap: 0.5rem; margin: 0; font-size: 0.875rem; }
.reveals li > :global(svg) { flex: none; width: 2rem; }
.reveals div { flex: 1; }
.reveals small { color: var(--muted-foreground); }
.reveals b { color: light-dark(#1f7a48, #7fdca4); }
.reveals .spoiled b { color: light-dark(#a8432b, #ffa58c); }
