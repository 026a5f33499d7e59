.planned { display: flex; flex: 3 1 12rem; align-items: center; gap: .5rem; min-width: 0 }
.planned:has(.badge) { flex-wrap: wrap; row-gap: 0 }
.planned small { overflow-wrap: anywhere }
.buttons { display: flex; justify-content: end; gap: .25rem; min-width: 14.5rem; margin-left: auto }

/* On a phone, the load has the first line, and its trailer and buttons have the second. */
@media (width < 40rem) {
  .trailers > li { padding-inline: 0 }
  .words { flex-basis: 60% }
  .planned { flex-basis: 9rem }
  .buttons { min-width: 0 }
}
