.results {
  display: flex;
  flex-wrap: wrap;
  align-items: center;
  justify-content: space-between;
  gap: 0.7rem 2rem;
  width: min(100%, 76rem);
  margin: 0 auto;
  padding: 0 1.5rem 1rem;
  animation: appear 1s;
}

h2 { margin: 0; color: var(--gold); font-size: 1.6rem; }
.practice { margin: 0; font-size: 0.92rem; font-style: italic; line-height: 1.25; }

.figures { display: flex; gap: 1.6rem; margin: 0; }
.figures dd { margin: 0; font-size: 1.3rem; font-variant-numeric: lining-nums; }

.legend { display: flex; flex-wrap: wrap; gap: 0 0.9rem; margin: 0; padding: 0; color: var(--faint); font-size: 0.82rem; list-style: none; }
.legend li { display: flex; align-items: center; gap: 0.35rem; margin: 0; }
.legend li::before { content: ""; width: 1rem; }
.glass::before { border-top: 3px solid var(--silver); }
.steered::before { border-top: 3px solid var(--gold); }
.strayed::before { border-top: 3px dotted #c3a6ff; }
.legend .knock::before { content: "✕"; width: auto; color: var(--ember); }
.legend .snuffed::before { width: 0.7rem; height: 0.7rem; border: 2px solid var(--ember); border-radius: 50%; }
.right::before { height: 7px; border-block: 2px solid #6ee196; }
.wrong::before { border-top: 2px dashed #be508c; }
.chalked .legend { max-width: 24rem; }

@keyframes appear { from { opacity: 0; } }

@media (max-width: 720px) {
  .results { gap: 0.5rem 1rem; padding-inline: 1rem; }
  h2 { font-size: 1.3rem; }
  .figures dd { font-size: 1.1rem; }
}

@media (max-height: 450px) and (orientation: landscape) {
  .results { align-content: safe center; gap: 0.3rem; width: 15rem; padding: 0 0.4rem 0.3rem; overflow-y: auto; }
  h2 { font-size: 1.15rem; }
  .figures { gap: 0.6rem; }
  .figures dd { font-size: 1rem; }
}

/* A fifth figure only fits if they all close up. */
@media (max-width: 430px), (max-height: 450px) and (orientation: landscape) {
  .chalked .figures { flex-wrap: wrap; justify-content: space-between; gap: 0 0.25rem; width: 100%; }
  .chalked dt { font-size: 0.62rem; letter-spacing: 0; }
  .chalked .figures dd { font-size: 0.9rem; }
}

/* On a short phone the plan stands on end, and needs all the height that the words can spare. */
@media (max-width: 430px) and (max-height: 680px) and (orientation: portrait) {
  .results { row-gap: 0.25rem; padding-bottom: 0.5rem; line-height: 1.2; }
  h2 { font-size: 1.15rem; }
  .practice { font-size: 0.85rem; }
  .legend { column-gap: 0.5rem; font-size: 0.75rem; }
  .row { --gap: 0.3rem; }
  .row button { font-size: 0.82rem; }
  .row button:not(.icon) { padding-inline: 0.5rem; }
}
