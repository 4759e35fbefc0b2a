.foyer {
  position: fixed;
  inset: 0;
  display: flex;
  flex-direction: column;
  align-items: center;
  justify-content: safe center;
  gap: 1.1rem;
  padding: 1rem;
  overflow-y: auto;
  background: radial-gradient(ellipse 36rem 23rem, #07060df7 40%, #07060dd0 66%, #07060d00);
  text-align: center;
}

h1, p { margin: 0; }
h1 { font-size: clamp(2.4rem, 6vw, 4.2rem); line-height: 1.05; }
h1 em { color: var(--gold); text-shadow: 0 0 28px #ff8a3499; white-space: nowrap; }

.premise { max-width: 29rem; font-size: 1.15rem; text-wrap: balance; }
.hint { color: var(--faint); font-size: 0.92rem; font-style: italic; }
.primary { padding: 0.7rem 2rem; font-size: 1.15rem; }

ul { display: grid; grid-template-columns: repeat(4, 9rem); gap: 0.6rem; margin: 0.5rem 0 0; padding: 0; list-style: none; }
li { margin: 0; }

.doorway {
  display: grid;
  justify-items: center;
  gap: 0.1rem;
  width: 100%;
  padding: 1.1rem 0.3rem 0.6rem;
  border: 1px solid #f6c87440;
  border-radius: 50% 50% 4px 4px / 1.7rem 1.7rem 4px 4px;
  background: #100d1ce6;
  transition: border-color 0.2s, color 0.2s;
}

.doorway:hover { border-color: var(--gold); color: var(--gold); }
.doorway small { color: var(--faint); font-size: 0.8rem; }

@media (max-width: 720px) {
  ul { grid-template-columns: repeat(2, 9rem); }
}
