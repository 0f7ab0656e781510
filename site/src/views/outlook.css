.outlook { display: flex; flex-direction: column; gap: 0.5rem; height: 100%; border-radius: 0.7rem }
canvas { display: block; width: 100%; height: auto; border-radius: 0.7rem }
canvas:has(+ .here) { box-shadow: 0 0 1.4rem color-mix(in srgb, var(--tint) 30%, transparent) }
p { margin: 0; color: var(--pewter); font-size: 0.9rem; line-height: 1.3 }

.forecast { flex: 1; display: grid; align-content: start; gap: 0.15rem }
.lamps { margin-bottom: 0.15rem; color: var(--tint); font-size: 0.95rem; font-style: italic }
.tally b { color: var(--silver); font-weight: 600 }
.tally span { white-space: nowrap }

/* A press that leaves the search field may pick a guest as it goes down, and is lost if its button
   has moved when it comes up. So room is kept for this line at its longest. */
.lit { display: grid }
.lit::before { content: "100,000 farms newly lit, 100,000 dimmed"; font-size: 0.9rem; line-height: 1.3; visibility: hidden }
.lit::before, .lit p { grid-area: 1 / 1 }
.lit b { color: var(--rose) }

button { color: var(--tint); background: color-mix(in srgb, var(--tint) 14%, var(--night)); border: 1px solid color-mix(in srgb, var(--tint) 55%, transparent) }
button:hover { color: var(--night); background: var(--tint) }

.here { flex: 1; display: grid; place-content: center; gap: 0.2rem; padding: 0 1rem 0.5rem; text-wrap: balance }
.here::before { content: "," / ""; height: 2.2rem; color: var(--rose); font-size: 5rem; line-height: 0; translate: 0 -0.9rem }
.here strong { color: var(--tint); font-size: 1.15rem; font-weight: 400 }
