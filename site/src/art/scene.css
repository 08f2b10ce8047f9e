svg { display: block; width: 100% }

.space { fill: var(--space) }
.stars { stroke: #dfe6ff; stroke-width: 2.4; stroke-linecap: round }
.air { fill: #6cc4ff; opacity: 0.28 }
.sea { fill: #2f7fd6 }
.land { fill: #6dbb7a }
.cloud { fill: none; stroke: #fff; stroke-width: 11; stroke-linecap: round; opacity: 0.85 }
.globe { transition: rotate 1.5s ease-in-out }

.hull { fill: #59678c; fill-rule: evenodd; stroke: var(--ink); stroke-width: 3 }
.sheen { fill: #fff; opacity: 0.2 }
.frame, .bolts, .tether { fill: none }
.frame { stroke: #c9d2e3; stroke-width: 20 }
.frame.edge { stroke: var(--ink); stroke-width: 26 }
.bolts { stroke: #59678c; stroke-width: 7; stroke-linecap: round; stroke-dasharray: 0 10 }
.hazard { stroke: var(--gold); stroke-width: 8; stroke-dasharray: 20 16 }
.anchor { fill: #c9d2e3; stroke: var(--ink); stroke-width: 3 }
.tether { stroke: var(--gold); stroke-width: 5; stroke-linecap: round }

/* A scene is still unless something round it sets --drifts. */
.floating { animation: float 4s ease-in-out var(--drifts, 0) alternate }
.floating.her { animation-duration: 5.5s; animation-direction: alternate-reverse }
@keyframes float { to { transform: translateY(7px) rotate(-1.2deg) } }
