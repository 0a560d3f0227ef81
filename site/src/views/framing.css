.tree { position: relative; flex: 1; min-height: 19rem }
.tree > :global(.zoomable) { position: absolute; inset: 0 }
.tree :global(.zoomable-frame) { border: 0; background: none }
.tree :global(.zoomable-buttons) { inset-block: .5rem auto }
.tree :global(.zoomable-buttons button) { background: var(--night-raised) }
.chart { width: 100%; height: 100%; overflow: visible }
