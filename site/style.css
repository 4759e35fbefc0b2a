@import "stet/look";

@palette { color: #f6c874; gray: warm }

:root {
  --night: #07060d;
  --font-heading: "Iowan Old Style", "Palatino Linotype", Palatino, Georgia, "Liberation Serif", serif;
  --font-sans: var(--font-heading);
  --font-size: 17px;
}

body { background: var(--night); }

main {
  display: grid;
  grid-template: auto minmax(0, 1fr) auto / minmax(0, 1fr);
  height: 100dvh;
}

canvas { width: 100%; height: 100%; }
