.thumbnail * { animation-play-state: paused; }

.rock { animation: rock 2.4s ease-in-out infinite alternate; }
.rock.fast { animation-duration: 0.3s; }
.turn { animation: turn 7s linear infinite; }
.turn.fast { animation-duration: 1.6s; }
.flame { animation: flame 1.4s ease-in-out infinite alternate; }
.puff { opacity: 0; animation: puff 2.6s ease-out infinite; }
.puff.late { animation-delay: -1.3s; }

.spray {
  fill: none;
  stroke: #e2f7ff;
  stroke-width: 2.4;
  stroke-dasharray: 4 5;
  animation: spray 0.6s linear infinite;
}

.spray.lava { stroke: #ff8a2a; stroke-width: 3.5; stroke-dasharray: 0 9; }

@keyframes rock { from { rotate: -5deg; } to { rotate: 5deg; } }
@keyframes turn { to { rotate: 360deg; } }
@keyframes flame { to { scale: 0.2; } }
@keyframes spray { to { stroke-dashoffset: -9; } }
@keyframes puff { from { opacity: 0.9; scale: 0.4; } to { opacity: 0; scale: 1.4; translate: 4px -26px; } }
