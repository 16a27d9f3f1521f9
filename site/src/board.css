#park { display: block; width: 100%; user-select: none; outline: none; }
#park:focus-visible { outline: 2px dashed var(--ring); outline-offset: -2px; border-radius: 1rem; }
#park.building { cursor: crosshair; touch-action: none; }
.cursor { fill: #ffffff50; stroke: #fff; stroke-width: 0.07; pointer-events: none; }
.ghost-piece { opacity: 0.6; pointer-events: none; }
