svg { position: absolute; inset: 0; width: 100%; height: 100%; pointer-events: none }
polyline { fill: none; stroke-linejoin: round; vector-effect: non-scaling-stroke }

.sleeve { stroke: var(--ink); opacity: 0.75 }
.looping .sleeve { stroke: var(--howl); opacity: 1; filter: drop-shadow(0 0 7px var(--howl)) }
.idle { stroke: #6d6985; stroke-width: 2 }
.strand { stroke: var(--sound); stroke-width: 2.2; transition: opacity 0.15s }
.loose {
  stroke: var(--highlight);
  stroke-width: 2.5;
  stroke-dasharray: 2 6;
  stroke-linecap: round;
}

.wire { transition: opacity 0.15s }
.dim { opacity: 0.16 }
.lit .strand:not(.dim) { stroke-width: 3 }

@media (prefers-reduced-motion: no-preference) {
  .lit .strand:not(.dim) { stroke-dasharray: 16 4; animation: flow 0.6s linear infinite }
}

@keyframes flow { to { stroke-dashoffset: -20 } }

.previewing .wire:not(.lit) { opacity: 0.22 }
.to-unplug { stroke: var(--bad); stroke-width: 3.5; stroke-dasharray: 0 7; stroke-linecap: round }
.to-plug { stroke: var(--highlight); stroke-width: 4 }
