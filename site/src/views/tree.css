.descent { fill: none; stroke: #66709f; stroke-width: 1.5 }
.distant .descent { stroke: currentColor; stroke-width: 2; stroke-dasharray: 7 4 }
.distant circle { fill: currentColor }
.lineage { fill: none; stroke: var(--ivory); stroke-width: 3 }

.member { cursor: pointer; outline: none }
.member:is(:hover, :focus-visible, [aria-pressed=true]) .halo { stroke: white }
.member:focus-visible .halo { stroke-width: 4 }
.halo { fill: none; stroke: transparent; stroke-width: 2 }
.member * { transition: fill .4s, stroke .4s, opacity .4s }
.plate { fill: var(--ivory); stroke: transparent; stroke-width: 1.5 }
.name { fill: #231f30; font: 600 16px var(--font-heading) }

/* A name then has the same length at any zoom, so it only has to be measured once. */
.name { text-rendering: geometricPrecision }

.dates { fill: #57516a; font-size: 11.5px }

.outsider .plate { fill: #4b5380 }
.outsider :is(.name, .dates) { fill: var(--ivory) }
.outsider .name { font-style: italic; font-weight: 400 }

.dead .plate { fill: #12162a; stroke: #2e3559 }
.dead .arms { opacity: .55; filter: grayscale(1) }
.unborn .plate { fill: #1f2544; stroke: #66709f; stroke-dasharray: 3 4 }
.unborn .arms { opacity: .35 }
:is(.dead, .unborn) :is(.name, .dates) { fill: #959cbd }

.member:is(.gold, .silver) .plate { fill: var(--metal); filter: drop-shadow(0 0 9px color-mix(in srgb, var(--metal) 55%, transparent)) }
.member:is(.gold, .silver) .dates { fill: #231f30 }

.place circle { fill: var(--metal); stroke: var(--night); stroke-width: 2 }
.place text { fill: var(--night); font-size: 11.5px; font-weight: 700; text-anchor: middle }

.renounced rect { fill: #5d4a78 }
.ribbon text { fill: white; font-size: 11px; text-anchor: middle }
.fateful rect { fill: var(--parting) }
.deposed rect { fill: var(--force) }
:is(.fateful, .deposed) text { fill: var(--night); font-weight: 600 }

.crown { transition: transform .8s ease-in-out; pointer-events: none }
.hop { animation: hop .8s }

@keyframes hop {
  0% { animation-timing-function: ease-out }
  45% { transform: translateY(-42px) rotate(-14deg) scale(1.35); animation-timing-function: ease-in }
}
