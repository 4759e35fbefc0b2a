.help { width: min(38rem, 100% - 2rem); max-width: none; border: 1px solid #f6c87440; background: #100d1c; color: var(--parchment); }
h2 { margin: 0 0 0.4rem; font-size: 1.7rem; outline: none; }
h3 { margin: 0.8rem 0 0; color: var(--gold); font-size: 1.05rem; font-style: italic; font-weight: 400; }
p { margin: 0; line-height: 1.4; }
h2 + p { color: inherit; }
.help :global(dl) { margin-top: 0.9rem; }
.help :global(dt) { align-content: center; }
