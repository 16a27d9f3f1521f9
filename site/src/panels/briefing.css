.line-state { font-size: 0.875rem; color: var(--muted-foreground); }
.line-state.broken { padding: 0.6rem 0.8rem; border-radius: 0.6rem; background: var(--glow); color: var(--foreground); }
.purse strong { font: 700 1.5rem var(--font-heading); }

.purse::before {
  content: "";
  display: inline-block;
  width: 1.05rem;
  height: 1.05rem;
  margin-right: 0.4rem;
  border-radius: 50%;
  background: var(--gold);
  box-shadow: inset 0 0 0 2.5px #d99a12;
}
