.road { position: relative; display: grid; margin: 0; padding: 0 0 0 2.5rem; list-style: none }

.road::before {
  content: "";
  position: absolute;
  inset: 0 auto 0 0;
  width: 1.5rem;
  border-radius: .75rem;
  background: repeating-linear-gradient(#fff9 0 8px, #0000 8px 16px) center / 2px 100% no-repeat, var(--road);
}

.road > li { position: relative; display: flex; flex-wrap: wrap; align-items: start; gap: .5rem 1rem; margin: 0; padding-block: .85rem }
.road > li + li { border-top: 1px solid var(--border) }

.road > li::before {
  content: "";
  position: absolute;
  top: 1.4rem;
  left: -2.2rem;
  width: .9rem;
  height: .9rem;
  border-radius: 50%;
  background: #fff;
}

.name { width: 9.5rem; overflow-wrap: anywhere }
.name .sign { display: flex; justify-content: space-between }
.tags { display: flex; flex: 1 1 14rem; flex-wrap: wrap; gap: .35rem; padding-top: .15rem }

.tag {
  --tone: var(--muted-foreground);
  display: inline-flex;
  align-items: center;
  gap: .4em;
  padding: .15em .55em;
  border: 1.5px solid color-mix(in srgb, var(--tone) 45%, var(--card));
  border-radius: .3em;
  color: var(--tone);
  font-variant-numeric: tabular-nums;
  text-decoration: none;
}
.tag b { font-weight: 600 }
.tag-calm b { color: var(--foreground) }
.tag-warning { --tone: light-dark(#8a5200, #f5c15a); background: #f5b92126 }
.tag-danger { --tone: light-dark(#b3261e, #ff9d94); background: #e5484d1f }
.coming { border-style: dashed; border-color: var(--tone) }
a.tag:hover { border-color: var(--foreground) }

.legend { color: var(--muted-foreground); font-size: .8rem }
