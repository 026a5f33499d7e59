.track { flex: none; width: 8.5rem; height: 1.625rem }
.road { stroke: var(--border); stroke-width: 2 }
.stop { fill: var(--input) }
.run { stroke: var(--primary-text); stroke-width: 3 }
.arrow { fill: var(--primary-text) }
.start { fill: #f5b921; stroke: var(--road); stroke-width: 1.5 }
.house { fill: var(--foreground) }

@media (width < 40rem) { .track { width: 6rem } }
