main {
  /* What the dashboard takes from the hall. It's fixed, or the hall would change size whenever the
     words took another line. */
  --dashboard-below: 4rem;
  --dashboard-beside: 0rem;
  position: relative;
  display: grid;
  grid-template: auto minmax(0, 1fr) auto / minmax(0, 1fr);
  height: 100dvh;
}

main > :global(.stage) { grid-row: 2; }
main > :global(footer) { grid-row: 3; }
main > :global(.dashboard) { width: min(100%, 76rem); height: var(--dashboard-below); }

/* This is only there to be measured. It's where the stage is while the dashboard shows. */
.room-in-play {
  position: absolute;
  grid-area: 2 / 1 / -1 / -1;
  inset: 0 var(--dashboard-beside) var(--dashboard-below) 0;
  pointer-events: none;
}

@media (max-width: 720px) {
  main { --dashboard-below: 6.4rem; }
}

/* On a short screen the words go beside the hall, which needs all the height that it can get. */
@media (max-height: 450px) and (orientation: landscape) {
  main { --dashboard-below: 0rem; --dashboard-beside: 15rem; }
  main { grid-template: auto minmax(0, 1fr) / minmax(0, 1fr) auto; }
  main > :global(header) { grid-column: 1 / -1; }
  main > :global(footer) { grid-area: 2 / 2; }
  main > :global(.dashboard) { width: var(--dashboard-beside); height: auto; }
}
