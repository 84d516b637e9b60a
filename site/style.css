@import "stet/look";

@palette { color: #d9b060; gray: cool }

:root {
  --backdrop: #07080d;
  --font-heading: "Iowan Old Style", "Palatino Linotype", Palatino, Georgia, serif;
  color-scheme: dark;
}

body { background: var(--backdrop) }

main {
  display: grid;
  height: 100dvh;
}

.theater {
  display: grid;
  grid-template: auto minmax(0, 1fr) auto / minmax(0, 1fr);
  min-height: 0;
  background: var(--backdrop);
}

h1 {
  padding: 1rem 1.5rem 0;
  color: #f3e6c8;
  font-size: 1.6rem;
  font-weight: 400;
}

#stage {
  width: 100%;
  height: 100%;
}
