/* The pointer's position is worked out from the picture's width, so it has to keep its shape. */
#park { display: block; width: min(100cqw, 100cqh * 1000 / 664); height: auto; margin-inline: auto; user-select: none; outline: none; }
#park:focus-visible { outline: 2px dashed var(--ring); outline-offset: -2px; border-radius: 1rem; }
#park.building { cursor: crosshair; touch-action: none; }
.cursor { fill: #ffffff50; stroke: #fff; stroke-width: 0.07; pointer-events: none; }
.ghost-piece { opacity: 0.6; pointer-events: none; }
