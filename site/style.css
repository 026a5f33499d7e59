@import "stet/look";

/* The green of Japan's expressway signs, and of its commercial number plates. */
@palette { color: #0a6b45; gray: neutral }

:root { --sign: #0a6b45; --road: #4a5158 }

.sign {
  display: inline-flex;
  align-items: center;
  gap: .5em;
  padding: .4em .9em;
  border-radius: .45em;
  background: var(--sign);
  box-shadow: inset 0 0 0 2px var(--sign), inset 0 0 0 3.5px #fff;
  color: #fff;
  font-weight: 650;
  text-decoration: none;
}

.plate {
  display: inline-block;
  padding: .1em .5em;
  border: 1.5px solid currentColor;
  border-radius: .3em;
  background: var(--card);
  color: var(--primary-text);
  font-weight: 700;
  font-variant-numeric: tabular-nums;
  text-decoration: none;
  white-space: nowrap;
}
a.plate:hover { border-color: var(--sign); background: var(--sign); color: #fff }

.grow { flex: 1; min-width: 0 }
.new-part { margin-top: 2.5rem }
.depot-name { min-width: 8rem }

.with-aside { display: grid; grid-template-columns: minmax(0, 1fr) 21rem; align-items: start; gap: 1.25rem }
@media (width < 68rem) { .with-aside { grid-template-columns: minmax(0, 1fr) } }

.trailers { display: grid; margin: 0; padding: 0; list-style: none }
.trailers > li { display: flex; flex-wrap: wrap; align-items: center; gap: .4rem .75rem; padding: .6rem }
.trailers > li + li { border-top: 1px solid var(--border) }
.words { display: grid; flex: 1 1 9rem; min-width: 0; overflow-wrap: anywhere }
.words b { font-weight: 600 }
.differences { white-space: pre-wrap } /* A space may be all that changed in a number. */
.verdict { display: grid; justify-items: end; min-width: 7.5rem }
.words small, .verdict small { color: var(--muted-foreground) }

/* A long list of loads or empty runs scrolls, so that it doesn't bury what's below it. A shadow at
   its foot says that there's more, and is covered once the end is reached. */
@media screen {
  .bounded {
    max-height: min(26rem, 60vh);
    overflow-y: auto;
    background:
      linear-gradient(var(--card) 0 0) bottom / 100% 1rem no-repeat local,
      linear-gradient(#0000, color-mix(in srgb, var(--foreground) 22%, #0000)) bottom / 100% 1rem no-repeat;
  }
}

.suggested > li:first-child {
  border-radius: var(--radius);
  background: color-mix(in srgb, var(--primary-text) 9%, var(--card));
  box-shadow: inset 0 0 0 1.5px var(--primary-text);
}
.suggested > li:nth-child(2) { border-top: 0 }
.send { width: 5rem; margin-left: auto }

@media (width < 40rem) {
  .trailers > li { column-gap: .5rem }
  .verdict { flex: 1; min-width: max-content }
  .send { width: 4.25rem }
}

.panel { --gap: .4rem }
.panel h2 { display: flex; align-items: center; gap: .5rem; font-size: 1rem }
.panel .trailers > li { padding-inline: 0 }
.panel .trailers > li:last-child { padding-bottom: 0 }
.panel.pressing { border-color: var(--destructive) }
.panel.pressing h2 { color: var(--destructive) }
.whole-line { flex-basis: 100% }

/* These may have a depot's name or a load's note, with no space to break at. */
h1, h2, h3, p, dd, .sign, .whole-line { overflow-wrap: anywhere }

.lobby { max-width: 28rem; padding-top: 12vh }
.lobby > .sign { display: flex; justify-content: center; padding-block: 1em; font-size: 1.35rem }

.signed-out { visibility: hidden }
.sign-in-again { width: 26rem; border: 0; background: none; box-shadow: none }
.sign-in-again[open] { display: grid; gap: 1rem }
.sign-in-again > .row { order: -1 }
.sign-in-again::backdrop { background: var(--background) }
