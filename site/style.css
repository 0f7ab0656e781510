@import "stet/look";

@palette { color: #ff80a0; gray: cool }

:root {
  --font-sans: "Iowan Old Style", "Palatino Linotype", Palatino, Georgia, "Liberation Serif", serif;
  --font-heading: var(--font-sans);
  --font-size: 16px;
  --radius: 5px;
  --night: #0a0e1b;
  --panel: #0e1220;
  --rule: #252c40;
  --silver: #dee2e8;
  --pewter: #9aa3b8;
  --rose: #ff80a0;
}

body { margin: 0; background: var(--night) }

main {
  display: grid;
  grid-template:
    "title stage" auto
    "side  stage" minmax(0, 1fr)
    "side  desk" auto
    / 20.5rem minmax(0, 1fr);
  height: 100dvh;
  background: var(--night);
  --background: var(--night);
  --card: #161b2e;
  --popover: #161b2e;
  --secondary: #222940;
  --muted: #222940;
  --accent: #2b3450;
  color: var(--silver);
  font-variant-numeric: lining-nums;
}

main > header {
  grid-area: title;
  padding: 1.25rem 1.5rem 0.75rem;
  background: var(--panel);
  border-right: 1px solid var(--rule);
}

aside {
  grid-area: side;
  display: flex;
  flex-direction: column;
  background: var(--panel);
  border-right: 1px solid var(--rule);
}

h1 { margin: 0; font-size: 2.5rem; font-weight: 400; line-height: 1.1 }
h1 em { color: var(--rose) }
main > header p { margin: 0.4rem 0 0; color: var(--pewter); line-height: 1.35 }

/* The color of each reading, as in src/tints.stet. */
.reading-after_mary { --tint: rgb(250 196 112) }
.reading-after_ann { --tint: rgb(112 186 245) }
.reading-after_lee { --tint: rgb(216 222 236) }

/* On a phone the parts are stacked, with the orchard and its will on the first screen. */
@media (max-width: 62rem), (max-height: 32rem) {
  main {
    grid-template: "title" auto "stage" min(85vw, max(100svh - 24rem, 17rem)) "desk" auto "side" 1fr / minmax(0, 1fr);
    height: auto;
    min-height: 100svh;
  }

  /* The sheet is for reading, so it gets all of the screen but a strip for the will. */
  main:has(.covered) { grid-template-rows: auto max(100svh - 9rem, min(100svh, 24rem)) auto 1fr }

  main > header { padding: 0.7rem 1.25rem }
  main > header, aside { border-right: 0 }
  main > header p { margin-top: 0.15rem; font-size: 0.92rem }
  h1 { font-size: 1.9rem }
}
