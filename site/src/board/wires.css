svg { position: absolute; inset: 0; width: 100%; height: 100%; pointer-events: none }
polyline { fill: none; stroke-linejoin: round; vector-effect: non-scaling-stroke }

.sleeve { stroke: #0d0c14; opacity: 0.75 }
.idle { stroke: #6d6985; stroke-width: 2 }
.strand { stroke: var(--sound); stroke-width: 2.2; transition: opacity 0.15s }
