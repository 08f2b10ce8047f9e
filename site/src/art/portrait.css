.noor { --sleeve: var(--teal); --cuff: #2f9489; --hand: #c98a5e; --girth: 22px }

path, ellipse, circle { stroke: var(--ink); stroke-width: 3; stroke-linecap: round; stroke-linejoin: round }
.hair { fill: #35263a }
.shirt { fill: var(--sleeve) }
.skin { fill: var(--hand) }
.seam { fill: none; stroke-width: 2 }
.badge-patch { fill: var(--gold); stroke-width: 2 }
.line { fill: none }
.line.open { fill: #6b1f2a }
.eyes { fill: none; stroke-width: 6.5 }
.eyes.shut { stroke-width: 3.5 }
.cheeks { stroke: #d9534f; stroke-width: 10; opacity: 0.2 }
.cheeks.flushed { opacity: 0.55 }
.tear { fill: #bfe9ff; stroke-width: 1.5 }
