.opener[aria-expanded="true"] { color: var(--rose); box-shadow: inset 0 0 0 1px }

.three-lives { position: absolute; inset: 0; isolation: isolate; display: grid; grid-template: auto minmax(0, 1fr) / minmax(0, 1fr) }

/* The stage lays Put back over the last column. */
header { display: grid; grid-template-columns: 11rem 1fr 11rem; align-items: center; padding: 0.75rem 0.75rem 0.4rem }
header button { justify-self: start }
h2 { margin: 0; font-size: 1.3rem; font-weight: 400; line-height: 1.2; text-align: center }
h2 em { color: var(--rose); white-space: nowrap }

.lives { overflow-y: auto; padding: 0 1rem 1.5rem 0.5rem; scroll-padding-block: 3.5rem 1rem; scrollbar-width: thin; outline-offset: -2px }

table { width: 100%; max-width: 78rem; margin: 0 auto; table-layout: fixed; border-collapse: separate; border-spacing: 0; font-size: 1rem }
tr { background: none }
th, td { height: auto; padding: 0.3rem 0.4rem; border: 0; font-weight: 400; text-align: center; vertical-align: middle; white-space: normal }

/* This lets a card be as tall as its row. */
table { height: 1px }
tr, td { height: 100% }

.margin { width: 3.4rem }

.sentences th {
  position: sticky;
  top: 0;
  z-index: 1;
  padding-block: 0.4rem 0.5rem;
  color: var(--tint);
  font-size: clamp(1.05rem, 2.3cqw, 1.35rem);
  font-style: italic;
  background: var(--night);
}

.sentences [aria-current="true"] {
  background: linear-gradient(var(--tint) 0 0) bottom / calc(100% - 0.8rem) 2px no-repeat var(--night);
  text-shadow: 0 0 0.6em color-mix(in srgb, currentColor 60%, transparent);
}

.outlooks td { padding-bottom: 0.9rem }
.outlooks .margin { padding-top: 3.2rem; vertical-align: top }

.margin, tbody th { color: var(--pewter); font-size: 0.85rem; letter-spacing: 0.1em }

/* Each is a small title card. The present life's are lit, and have the film's double border. */
.words {
  display: grid;
  place-content: center;
  width: 100%;
  height: 100%;
  margin: 0;
  padding: 0.65rem 0.9rem;
  color: var(--tint);
  font-size: 0.97rem;
  line-height: 1.28;
  text-wrap: balance;
  background: color-mix(in srgb, var(--tint) 4%, var(--night));
  border: 1px solid color-mix(in srgb, var(--tint) 16%, transparent);
  border-radius: 0.7rem;
}

.present .words {
  background: color-mix(in srgb, var(--tint) 11%, var(--night));
  border-color: color-mix(in srgb, var(--tint) 65%, transparent);
  box-shadow: inset 0 0 0 2px var(--night), inset 0 0 0 3px color-mix(in srgb, var(--tint) 28%, transparent);
}

.shared { --tint: var(--pewter) }
.shared .words { padding-block: 0.45rem; font-size: 0.92rem; font-style: italic; background: none; border-style: dashed }
td button.words:hover { background: color-mix(in srgb, var(--tint) 20%, var(--night)); border-color: var(--tint) }
.dash { margin: 0; color: var(--tint) }
.whose { display: none }

@container (max-width: 39rem) {
  header { grid-template-columns: 1fr; gap: 0.3rem; border-bottom: 1px solid var(--rule) }
  h2 { font-size: min(1.3rem, 6.5cqw) }
  .lives { padding-inline: 0.5rem }
  table, thead, tbody, tr, th, td { display: block; height: auto }
  .sentences, .margin { display: none }

  tbody th { margin-top: 1rem; color: var(--silver); font-size: 1rem; letter-spacing: 0.25em }
  tbody th::before { content: "— " / "" }
  tbody th::after { content: " —" / "" }

  .whose { display: block; margin: 0 0 0.15rem; color: var(--tint); font-size: 0.82rem; font-style: italic }
  .outlooks .whose { margin-top: 0.4rem; font-size: 1.25rem }
  .words { height: auto }
}
