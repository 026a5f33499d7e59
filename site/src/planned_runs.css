.day { display: grid; justify-items: start; min-width: 4rem }
.day b { font-weight: 600 }
.uncovered .words { flex-basis: 6rem }
