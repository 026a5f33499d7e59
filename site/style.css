@import "stet/look";

/* The green of Japan's expressway signs, and of its commercial number plates. */
@palette { color: #0a6b45; gray: neutral }

:root { --sign: #0a6b45 }

.sign {
  display: inline-flex;
  align-items: center;
  gap: .5em;
  padding: .4em .9em;
  border-radius: .45em;
  background: var(--sign);
  box-shadow: inset 0 0 0 2px var(--sign), inset 0 0 0 3.5px #fff;
  color: #fff;
  font-weight: 650;
  text-decoration: none;
}

.plate {
  display: inline-block;
  padding: .1em .5em;
  border: 1.5px solid currentColor;
  border-radius: .3em;
  background: var(--card);
  color: var(--primary-text);
  font-weight: 700;
  font-variant-numeric: tabular-nums;
  text-decoration: none;
  white-space: nowrap;
}
a.plate:hover { border-color: var(--sign); background: var(--sign); color: #fff }

.grow { flex: 1; min-width: 0 }
.depot-name { min-width: 8rem }

.lobby { max-width: 28rem; padding-top: 12vh }
.lobby > .sign { display: flex; justify-content: center; padding-block: 1em; font-size: 1.35rem }

.signed-out { visibility: hidden }
.sign-in-again { width: 26rem; border: 0; background: none; box-shadow: none }
.sign-in-again[open] { display: grid; gap: 1rem }
.sign-in-again > .row { order: -1 }
.sign-in-again::backdrop { background: var(--background) }
