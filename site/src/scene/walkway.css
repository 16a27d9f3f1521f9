.paving { fill: #f7e9c8; stroke: #f7e9c8; stroke-width: 0.8; }
.paving.wooden { fill: #e2b06d; stroke: #e2b06d; }
.beam { fill: #96622f; stroke: #96622f; stroke-width: 1.5; }
.planks { stroke: #b9833f; stroke-width: 1; }
.stripe-border { fill: none; stroke: #f7e9c8; stroke-width: 15; }
.trestles { stroke: #7d4f24; stroke-width: 3.5; stroke-linecap: round; }
.posts { stroke: #a8741a; stroke-width: 2; stroke-linecap: round; }
.rope { fill: none; stroke: #d6384b; stroke-width: 2; stroke-linecap: round; }
.mouth, .skylight { fill: #2c2342; stroke: #f0e9fa; stroke-width: 2.5; }

.paving.unlit { fill: #747cb2; stroke: #747cb2; }
.paving.wooden.unlit { fill: #83789f; stroke: #83789f; }
.beam.unlit { fill: #4c4268; stroke: #4c4268; }
.planks.unlit, .trestles.unlit { stroke: #5b5078; }
.posts.unlit { stroke: #a7a3c4; }
.rope.unlit { stroke: #b0507c; }
