.day { display: grid; justify-items: start; min-width: 4rem }
.day b { font-weight: 600 }
.uncovered .words { flex-basis: 6rem }

.next-run { display: flex; align-items: center; gap: .4em; color: var(--primary-text) }
.next-run span { min-width: 0; overflow-wrap: anywhere }
