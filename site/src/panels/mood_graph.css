.graph { display: block; width: 100%; cursor: col-resize; touch-action: pan-y; user-select: none; }
.graph :global(*) { animation: none; }
text { font-size: 9px; fill: var(--muted-foreground); }

.crowded { --ink: #ef577733; }
.tunneled { --ink: #7c68b04d; }
.hatch { --ink: light-dark(#2b3f7a59, #8fb0f066); }
.graph .crowded, .graph .tunneled, .graph .hatch { fill: var(--ink); }

.rule { stroke: var(--border); }
.area { fill: #f6c44540; }
.trace { fill: none; stroke: var(--foreground); stroke-width: 2; stroke-linejoin: round; }
.leader { stroke: var(--muted-foreground); stroke-width: 0.7; stroke-dasharray: 1 2; }
.mark { fill: var(--gold); stroke: var(--foreground); stroke-width: 1.5; }
line.ride-mood { stroke: #2f8fd8; stroke-width: 1.5; stroke-dasharray: 5 3; }

.legend {
  display: flex;
  flex-wrap: wrap;
  justify-content: center;
  gap: 0 0.6rem;
  margin: 0;
  padding: 0;
  list-style: none;
  font-size: 0.72rem;
  color: var(--muted-foreground);
}

.legend li { display: flex; align-items: center; gap: 0.3rem; margin: 0; }
.legend li::before { content: ""; width: 0.8rem; height: 0.6rem; background: var(--ink); }
.legend .hatch::before { background: repeating-linear-gradient(135deg, var(--ink) 0 2px, transparent 2px 4px); }
.legend .ride-mood::before { height: 0; border-top: 2px dashed #2f8fd8; }
