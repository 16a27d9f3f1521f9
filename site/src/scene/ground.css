.bank, .water, .pad, .loose { stroke-linejoin: round; stroke-linecap: round; }
.bank { stroke: #e6dca4; stroke-width: 1; }
.water { stroke: #6cc3e0; stroke-width: 0.86; }
.pad { fill: #f6c445; stroke: #f6c445; stroke-width: 0.16; }
.loose { fill: #f3e3c0b0; stroke: #b08b52; stroke-width: 0.035; stroke-dasharray: 0.1 0.08; }
.fence-rail, .pickets { fill: none; stroke: #fffaf0; stroke-linecap: round; }
.fence-rail { stroke-width: 2; }
.pickets { stroke-width: 3.5; }
.fence-rail.unlit, .pickets.unlit { stroke: #7a80b4; }
.loose.unlit { fill: #7d84b8a0; stroke: #b4bae6; }
.veil { fill: #0d1345; fill-rule: evenodd; opacity: 0.78; }

.ripple {
  fill: none;
  stroke: #fff;
  stroke-width: 0.03;
  opacity: 0.4;
  transform-box: fill-box;
  transform-origin: center;
  animation: ripple 3.7s ease-out infinite;
}

@keyframes ripple {
  from { scale: 0.2; opacity: 0.8; }
  to { scale: 1.5; opacity: 0; }
}
