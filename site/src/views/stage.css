/* A canvas is sized by the box round it, and never the other way. */
canvas { position: absolute; inset: 0; width: 100%; height: 100% }

.stage { grid-area: stage; position: relative }

#tray {
  /* The cords fade into the dark above. */
  mask-image: linear-gradient(transparent, #000 6%);
  touch-action: none;
  user-select: none;
  -webkit-tap-highlight-color: transparent;
}

.score {
  grid-area: score;
  display: grid;
  grid-template-rows: 1fr auto;
  margin: 0;
  overflow: hidden;
  border-radius: 10px;
  background: var(--panel);
}

.score div { position: relative }

figcaption { margin: 0; padding: 8px 12px; font-size: 0.78rem; color: var(--muted-foreground) }
