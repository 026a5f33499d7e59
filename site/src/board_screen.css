/* A depot is as wide as its name needs, and goes on the next line if there's no room. Only a name
   that's wider than the whole line is broken. */
.destinations { display: flex; flex-wrap: wrap; padding: .25rem 1px .5rem }

.destinations button {
  position: relative;
  display: grid;
  flex: 1 0 0;
  align-content: start;
  justify-content: stretch;
  justify-items: center;
  gap: .1rem;
  min-width: fit-content;
  padding: .4rem .15rem;
  border-radius: var(--radius);
  opacity: 1;
  outline-offset: -2px;
}

/* Each button draws its own stretch of the road. */
.destinations button::before {
  content: "";
  position: absolute;
  inset: .7rem -1px auto;
  height: .9rem;
  background: repeating-linear-gradient(90deg, #fff9 0 6px, #0000 6px 12px) center / 100% 1.5px no-repeat, var(--road);
}
.destinations button:first-child::before { left: 50% }
.destinations button:last-child::before { right: 50% }

.marker {
  position: relative;
  width: 1.5rem;
  height: 1.5rem;
  margin-bottom: .25rem;
  border: 4px solid var(--road);
  border-radius: 50%;
  background: #fff;
}

.destinations b { padding: .1rem .4rem; border-radius: .3rem; font-weight: 600; white-space: normal; overflow-wrap: anywhere }
.destinations small { color: var(--muted-foreground) }
.destinations button:enabled:hover b { background: var(--muted) }
.destinations button:disabled .marker { background: #f5b921 }
.destinations button[aria-pressed=true] .marker { border-color: var(--primary-text); scale: 1.2 }
.destinations button[aria-pressed=true]:enabled b { background: var(--sign); color: #fff }

@media (width < 40rem) {
  .destinations { font-size: .8rem }
  .destinations button { flex-basis: 4.75rem }
}
