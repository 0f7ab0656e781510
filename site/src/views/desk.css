.desk {
  grid-area: desk;
  display: flex;
  align-items: center;
  justify-content: center;
  gap: 0.75rem 1.75rem;
  min-height: 10.75rem;
  padding: 0.5rem 1.25rem;
  background: var(--panel);
  border-top: 1px solid var(--rule);
}

.paper {
  flex: none;
  max-width: 100%;
  padding: 0.6rem 1.4rem;
  color: #2b2216;
  text-align: center;
  background: radial-gradient(ellipse, #f4ead0 55%, #dfcda3);
  border-radius: 2px;
  box-shadow: 0 6px 20px rgb(0 0 0 / 0.6);
}

.paper h2 { margin: 0; color: #6b5a3a; font-size: 0.72rem; letter-spacing: 0.16em; text-transform: uppercase }
.paper p { margin: 0.1rem 0 0; font-style: italic; line-height: 1.2 }
.paper small { display: block; color: #5c4c30; font-size: 0.875rem }

.reading { flex: 0 1 28rem; min-width: 0 }

dl { display: grid; grid-template-columns: auto minmax(0, 1fr); gap: 0.2rem 0.8rem; align-items: center; margin: 0 }
dt { margin: 0; color: var(--pewter); font-size: 0.7rem; letter-spacing: 0.12em; text-transform: uppercase }
dd { display: flex; flex-wrap: wrap; gap: 0 0.8rem; margin: 0 }

/* Each name has its window, lit or dark. */
dd span::before {
  content: "";
  display: inline-block;
  width: 0.5em;
  height: 0.72em;
  margin-right: 0.35em;
  border-radius: 0.25em 0.25em 0 0;
  background: #2c344b;
}

.heirs { color: var(--tint); font-size: 1.25rem }
.heirs .rose { color: var(--rose) }
.heirs span::before { background: currentColor; box-shadow: 0 0 8px currentColor }
.left-out { color: var(--pewter) }

.ways { display: flex; flex-wrap: wrap; gap: 0.4rem; margin-top: 0.6rem }

/* It's as wide as its longer label, so that a film never makes the row wrap. */
.go { flex-basis: 12.25rem }

.ancestry { flex-wrap: nowrap; gap: 0 }

.bead {
  flex: 0 1 1.5rem;
  min-width: 0;
  height: 1.5rem;
  background:
    radial-gradient(circle, var(--tint) 4px, transparent 5px),
    linear-gradient(#4a5470, #4a5470) center / 100% 1px no-repeat;
}

.bead:hover, .bead[aria-pressed="true"] {
  background: radial-gradient(circle, var(--tint) 4px, transparent 5px 6px, var(--rose) 6.5px 7.5px, transparent 8px);
}

@media (max-width: 75rem) {
  .desk { flex-wrap: wrap; column-gap: 1rem; min-height: 12.5rem; padding: 0.9rem 0.75rem }
  .paper { padding-inline: 0.8rem }
  .reading { flex: 1 1 17rem; max-width: 28rem }
  .heirs { font-size: 1.05rem }
  .left-out { column-gap: 0.5rem; font-size: 0.85rem }
  .ways > :global(button) { flex-grow: 1 }
}
