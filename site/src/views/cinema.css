.titles { position: absolute; inset: 0 0 2.75rem; color: var(--tint); text-align: center; pointer-events: none }

.title-card {
  position: absolute;
  inset: 12cqh 9cqw 6cqh;
  display: grid;
  place-content: center;
  gap: 3cqh;
  padding: 0 7cqw;
  border: 1px solid;
  border-radius: 5cqmin;
  outline: 3px double;
  outline-offset: 1.6cqmin;
  font-size: max(1rem, min(4.3cqw, 6.6cqh));
  text-shadow: 0 0 0.5em color-mix(in srgb, currentColor 45%, transparent);
}

.title-card p { margin: 0; line-height: 1.3; text-wrap: balance }
.title-card time { font-size: 0.7em; letter-spacing: 0.25em }
.title-card time::before { content: "— " / "" }
.title-card time::after { content: " —" / "" }

/* Every studio put its mark at the foot of its cards. */
.title-card::after { content: "," / ""; color: var(--rose); font-size: 2em; line-height: 0.1 }

.the-end { width: 44cqw; margin: 24cqh 0 0; color: #07080d; font-size: min(6.5cqw, 10cqh); font-style: italic; line-height: 1 }

.controls { position: absolute; inset: auto 1rem 0.5rem 0.5rem; display: flex; align-items: center; gap: 0.5rem }
.controls input { flex: 1; min-width: 0 }
.year { min-width: 2.5rem; text-align: right }

.program { flex: 1; min-height: 0; overflow-y: auto; padding: 0 0.75rem 0.75rem 1rem; scrollbar-width: thin }

.program h2 {
  margin: 1rem 0.5rem 0.4rem;
  color: var(--pewter);
  font-size: 0.72rem;
  font-weight: 400;
  letter-spacing: 0.14em;
  text-transform: uppercase;
}

ol { margin: 0; padding: 0; list-style: none }
li { margin: 0 }

li button {
  display: flex;
  align-items: baseline;
  justify-content: start;
  gap: 0.6rem;
  width: 100%;
  padding: 0.35rem 0.5rem;
  color: var(--pewter);
  font-size: 0.92rem;
  line-height: 1.25;
  text-align: left;
  border-radius: var(--radius);
}

li time { color: var(--tint) }
li button:hover, li button[aria-current="true"] { color: var(--silver); background: rgb(255 255 255 / 0.06) }
