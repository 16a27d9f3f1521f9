.starlight { stroke: #f2f0ff; stroke-linecap: round; opacity: 0.75; }
.pool { fill: #d98a35; opacity: 0.5; }
.pool-rim { fill: none; stroke: #ffdf94; stroke-width: 0.04; stroke-linecap: round; opacity: 0.8; }
.checkers { fill: #9db8ff; opacity: 0.09; }
.sheen { stroke: #4fa8f0; stroke-width: 0.86; stroke-linecap: round; opacity: 0.4; }
