.court { display: block; width: 100%; transition: filter 0.4s }
.court.idle { filter: saturate(0.25) brightness(0.8) }
.surround { fill: #171535 }
.lobby { fill: #e2672a }
.field { fill: #3a3491 }
.lobby, .field, path { stroke: #ffffffb0; stroke-width: 1 }
.player { stroke: white; stroke-width: 1.6; transition: transform 0.32s ease-in-out, opacity 0.3s }
.player.out { opacity: 0.45 }

@media (prefers-reduced-motion: reduce) {
  .player { transition: none }
}
