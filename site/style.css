@import "stet/look";

@palette { color: #f6c874; gray: warm }

:root {
  --night: #07060d;
  --gold: #f6c874;
  --silver: #b0d4f5;
  --ember: #ff8f6b;
  --parchment: #e9dfcd;
  --faint: #a39a8e;
  --font-heading: "Iowan Old Style", "Palatino Linotype", Palatino, Georgia, "Liberation Serif", serif;
  --font-sans: var(--font-heading);
  --font-size: 17px;
}

body, main { background: var(--night); color: var(--parchment); }
dialog.confirm { border: 1px solid #f6c87440; background: #100d1c; color: var(--parchment); }
h1, h2 { font-weight: 400; letter-spacing: 0; }

dt, .caption {
  color: var(--faint);
  font-size: 0.72rem;
  font-weight: 400;
  letter-spacing: 0.14em;
  text-transform: uppercase;
}

main > header {
  display: grid;
  grid-template-columns: 1fr auto 1fr;
  align-items: center;
  gap: 0.2rem 1rem;
  padding: 0.6rem 1.5rem 0;
}

main > header.floating { position: fixed; right: 0; z-index: 1; }
main > header h1 { margin: 0; font-size: 1.35rem; line-height: 1; }
main > header hgroup p { margin: 0; color: var(--gold); font-size: 0.85rem; font-style: italic; line-height: 1; }
.tools { display: flex; grid-area: 1 / -2; justify-self: end; }
.floating .tools { border-radius: var(--radius); background: #07060dcc; }

@media (max-width: 720px) {
  main > header { grid-template-columns: 1fr auto; padding-inline: 1rem; }
  main > header dl { grid-area: 2 / 1 / 3 / 3; }
}

@media (max-height: 450px) and (orientation: landscape) {
  main > header { grid-template-columns: auto 1fr auto; padding: 0.2rem 0.8rem 0; }
  main > header h1 { font-size: 1.05rem; }
  main > header dl { grid-area: 1 / 2; }
}
