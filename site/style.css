@import "stet/look";

@palette { color: #2c6479; gray: warm }

:root {
  --font-heading: "Iowan Old Style", "Palatino Linotype", Palatino, Georgia, serif;
  --ink: #3a3128;
  --faded-ink: #6c5f4c;
  --page: #ebe1c9;
  --sheet: #fbf6e9;
  --rule: #d8cbab;
  --lift: 0 1px 2px rgb(60 45 20 / 0.2), 0 8px 24px -10px rgb(60 45 20 / 0.35);
}

html,
body,
.game {
  background: var(--page);
  color: var(--ink);
}

/* The picture keeps its shape, so the game is only as wide as lets it all fit the window's height. */
.game {
  display: grid;
  grid-template-columns: minmax(0, 1fr) 25rem;
  grid-template-rows: auto auto 1fr;
  gap: 0.9rem 1.25rem;
  max-width: max(66rem, (100dvh - 17rem) * 1.61 + 28.75rem);
  margin: 0 auto;
  padding: 0.9rem 1.25rem;
}

.game > header {
  grid-column: 1 / -1;
  display: flex;
  align-items: center;
  justify-content: space-between;
  gap: 1rem;
}

h1 {
  font-size: 1.7rem;
  font-style: italic;
  font-weight: 500;
  letter-spacing: 0;
}

.picture {
  position: relative;
  aspect-ratio: 1000 / 620;
  overflow: hidden;
  border-radius: 10px;
  background: #f4ead2;
  box-shadow: var(--lift);
}

.picture canvas {
  position: absolute;
  inset: 0;
  width: 100%;
  height: 100%;
}
