.stage { position: relative; overflow: hidden; }

/* The mask keeps a glow from ending in a hard line at the canvas's edge. It never reaches a wall. */
canvas {
  --fade: min(14px, 3%);
  display: block;
  width: 100%;
  height: 100%;
  mask: linear-gradient(transparent, black var(--fade), black calc(100% - var(--fade)), transparent);
  touch-action: none;
  user-select: none;
  -webkit-tap-highlight-color: transparent;
}

.stick {
  position: absolute;
  aspect-ratio: 1;
  border: 1px solid #ffffff38;
  border-radius: 50%;
  translate: -50% -50%;
  pointer-events: none;
}

.knob { width: 30px; background: #ffffff1c; }
