.you { --sleeve: #f6f2ea; --cuff: #aeb9cc; --hand: var(--orange); --girth: 27px }

svg { display: block; width: 100% }
path { fill: none; stroke-linecap: round; stroke-linejoin: round }
.suit, .gear, .visor, .cuff { stroke: var(--ink); stroke-width: 3 }
.suit { fill: var(--sleeve) }
.gear, .cuff { fill: var(--cuff) }
.visor { fill: var(--gold) }
.visor-shade { fill: #d98f24 }
.glint { stroke: #fff7dd; stroke-width: 6 }
.stripe { stroke: var(--orange); stroke-width: 8; stroke-linecap: butt }
.dials { stroke: var(--ink); stroke-width: 8 }

.legs { stroke: var(--sleeve); stroke-width: 38 }
.legs.edge { stroke: var(--ink); stroke-width: 44 }
.boots { stroke: var(--cuff); stroke-width: 28 }
.boots.edge { stroke: var(--ink); stroke-width: 34 }
.sleeve { stroke: var(--sleeve); stroke-width: var(--girth) }
.sleeve.edge { stroke: var(--ink); stroke-width: calc(var(--girth) + 6px) }
.fingers { fill: var(--hand); stroke: var(--hand); stroke-width: 9 }
.fingers.edge { stroke: var(--ink); stroke-width: 14.5 }
.creases { stroke: var(--ink); stroke-width: 2 }
.marks { stroke: var(--gold); stroke-width: 4.5 }
.marks.edge { stroke: var(--ink); stroke-width: 9 }

/* A drawing is still unless something round it sets --beats, the number of times to move. */
.forearm, .hand { animation: 0.45s ease-in-out var(--beats, 0) alternate }
.jab .forearm { animation-name: jab; animation-duration: 0.3s }
.orbit .forearm { animation-name: orbit; animation-direction: normal; animation-timing-function: linear; animation-duration: 0.7s }
.sweep .forearm { animation-name: sweep }
.rock .forearm { animation-name: rock }
.turn .hand { animation-name: turn }
.wiggle .hand { animation-name: wiggle; animation-duration: 0.2s }

@keyframes jab { to { transform: rotate(7deg) } }
@keyframes sweep { to { transform: rotate(42deg) } }
@keyframes rock { to { transform: translateX(7px) rotate(-6deg) } }
@keyframes turn { to { transform: rotate(-40deg) scaleX(0.8) } }
@keyframes wiggle { to { transform: skewX(14deg) scaleY(0.88) } }
@keyframes orbit {
  25% { transform: rotate(-4deg) translateY(-9px) }
  50% { transform: rotate(14deg) translateY(-9px) }
  75% { transform: rotate(18deg) }
}
