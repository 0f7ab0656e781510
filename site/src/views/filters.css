.filters { flex: 1; min-height: 0; overflow-y: auto; padding: 0 1.5rem 0.75rem }

fieldset { display: grid; gap: 0; margin: 1rem 0 0; padding: 0; border: 0 }

legend {
  margin-bottom: 0.35rem;
  padding: 0;
  color: var(--pewter);
  font-size: 0.72rem;
  font-weight: 400;
  letter-spacing: 0.14em;
  text-transform: uppercase;
}

.choice {
  display: grid;
  grid-template-columns: auto 1fr auto;
  align-items: center;
  gap: 0.6rem;
  width: auto;
  margin: 0 -0.5rem;
  padding: 0.38rem 0.5rem;
  font-size: 1rem;
  line-height: 1.2;
  border-radius: var(--radius);
  cursor: pointer;
}

.choice > * { grid-area: auto }
.choice:hover { background: rgb(255 255 255 / 0.05) }
.reading .choice { color: var(--tint); font-style: italic }
.reading input { accent-color: var(--tint); --primary: var(--tint); border-color: var(--tint) }

.count { margin-left: auto; color: var(--pewter); font-size: 0.9rem; font-style: normal; font-variant-numeric: lining-nums tabular-nums }
.guest { display: grid; padding-block: 0.25rem; line-height: 1.2 }
.guest small { color: var(--pewter); font-size: 0.8rem; font-style: italic }

/* A press that leaves the search field changes the counts as it goes down, and is lost if its
   control has moved when it comes up. So each count and message has room kept for it. */
.choice .count { min-width: 6.5ch; text-align: right }

footer {
  display: grid;
  grid-template: "found clear" auto "nothing nothing" 2.4rem "next next" auto / minmax(0, 1fr) auto;
  align-items: center;
  padding: 0.6rem 1.5rem 1.25rem;
  border-top: 1px solid var(--rule);
}

footer p { margin: 0; color: var(--pewter) }
footer .ghost { grid-area: clear; margin-right: -0.75rem }
.found { grid-area: found; white-space: nowrap }
.found b { color: var(--silver); font-size: min(1.9rem, 8.5vw); font-weight: 400 }
.nothing { grid-area: nothing; align-self: start; font-size: 0.9rem; font-style: italic; line-height: 1.1 }
.next { grid-area: next; width: 100% }
