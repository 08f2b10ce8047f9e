.cabin { fill: none; stroke: var(--ink); stroke-width: 2.5; stroke-linecap: round; stroke-linejoin: round }

.wall { fill: #f7dfae; stroke: none }
.padding { stroke: #e6c68c; stroke-width: 4 }
.metal { fill: #aeb9cc }
.pale { fill: #fffaf0 }
.red { fill: var(--red) }
.gold { fill: var(--gold) }
.pot { fill: #d9743f }
.rubber { fill: #a9c8ff }

.screen { fill: var(--ink) }
.dead { stroke: #56607c }
.signal { stroke: #7dff9b }
.days { stroke: #8f98ad; stroke-width: 5; stroke-dasharray: 0 9.5 }
.marker { stroke: #d1263c; stroke-width: 4.5 }
.chili { stroke: #d1263c; stroke-width: 4 }
.steam { stroke: #fff; stroke-width: 4 }

.rim { stroke: var(--red); stroke-width: 7 }
.band { stroke: #dfe5f0; stroke-width: 4 }
.rim.edge { stroke: var(--ink); stroke-width: 12 }
.band.edge { stroke: var(--ink); stroke-width: 8 }
.wheel { transition: transform 1.2s ease-in-out }
.wheel.shut { transform: rotate(225deg) }

.bulb { fill: #9a8f93 }
.bulb.lit { fill: #fff }
.bulb.ringing { fill: #ff3b30 }
.beam { fill: #ff8fe0; stroke: none; opacity: 0.5 }
.alarm-glow { fill: #ff3b30; stroke: none; opacity: 0.16 }
.rays { stroke: var(--red); stroke-width: 4 }

.stem { stroke: #2e7d43; stroke-width: 5 }
.leaf { fill: #5cb85f }
.fruit { fill: #b6dc6a }

.adrift { animation: adrift 3s ease-in-out var(--drifts, 0) alternate }
@keyframes adrift { to { transform: translate(3px, -8px) } }
