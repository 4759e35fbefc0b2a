.tally { display: flex; gap: 2rem; margin: 0; }
.tally div { display: flex; align-items: baseline; gap: 0.6rem; white-space: nowrap; }
.tally dd { margin: 0; color: var(--gold); font-size: 1.15rem; font-variant-numeric: lining-nums tabular-nums; }

/* Its size is in layout.css, since that decides which way the hall lies. */
.dashboard {
  display: grid;
  grid-template-columns: min(9rem, 11vw) minmax(0, 1fr) auto min(9rem, 11vw);
  align-items: center;
  gap: 0 min(2rem, 2vw);
  margin: 0 auto;
  padding: 0 1.5rem 0.6rem;
}

.dashboard p { margin: 0; font-size: 1.1rem; font-style: italic; line-height: 1.25; text-align: center; text-wrap: balance; }
.alarming { --gold: var(--ember); color: var(--ember); }

.chalk[aria-pressed="true"] { border-color: var(--parchment); background: var(--parchment); color: var(--night); }

.track { position: relative; height: 4px; margin-top: 0.2rem; border-radius: 2px; background: #ffffff1f; }
.fill { height: 100%; border-radius: inherit; background: var(--gold); box-shadow: 0 0 8px var(--gold); }
.limit { position: absolute; top: -4px; width: 2px; height: 12px; background: var(--faint); }

@media (max-width: 720px) {
  .tally { justify-content: space-between; gap: 0.5rem; }
  .tally div { gap: 0.35rem; }
  .dashboard { grid-template: 3.4rem auto / 1fr auto 1fr; gap: 0 1rem; padding-inline: 1rem; }
  .dashboard p { grid-area: 1 / 1 / 2 / -1; font-size: 1rem; }
}

@media (max-height: 450px) and (orientation: landscape) {
  .tally { justify-content: center; gap: 0.8rem; }
  .dashboard { grid-template: 1fr auto auto / 1fr 1fr; gap: 0 1rem; padding: 0 0.8rem 1rem; }
  .dashboard p { grid-area: 1 / 1 / 2 / 3; font-size: 1rem; }
  .chalk { grid-area: 2 / 1 / 3 / 3; margin-bottom: 0.4rem; }
}
