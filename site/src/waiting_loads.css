.planned { display: flex; flex: 1 1 12rem; align-items: center; gap: .5rem; min-width: 0 }
.planned small { overflow-wrap: anywhere }
.buttons { display: flex; justify-content: end; gap: .25rem; min-width: 7.5rem; margin-left: auto }

/* On a phone, the load has the first line, and its trailer and buttons have the second. */
@media (width < 40rem) {
  .trailers > li { padding-inline: 0 }
  .words { flex-basis: 60% }
  .planned { flex-basis: 9rem }
  .buttons { min-width: 0 }
}
