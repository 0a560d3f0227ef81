.crown-shape { fill: var(--metal); stroke: var(--night); stroke-width: 1.3; stroke-linejoin: round }
.jewel { fill: #b5364a; stroke: none }
.silver .jewel { fill: #2d56a8 }
.crown-icon { flex: none; width: 1.4em; height: 1.2em }

.throne-shape { fill: #6e2635; stroke: #c9a45a; stroke-width: 1.5; stroke-linejoin: round }

.field { stroke: #f6efdd99; stroke-width: 1 }
.charge { fill: var(--ivory) }
.arms-icon { flex: none; width: 1.7rem; height: 1.9rem }
