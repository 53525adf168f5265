/* A canvas is sized by the box round it, and never the other way. */
canvas { position: absolute; inset: 0; width: 100%; height: 100% }

.stage { grid-area: stage; position: relative; min-height: var(--stage-height) }

#tray {
  /* The cords fade into the dark above. */
  mask-image: linear-gradient(transparent, #000 6%);
  outline: none;
  cursor: grab;
  touch-action: none;
  user-select: none;
  -webkit-tap-highlight-color: transparent;
}

#tray:active { cursor: grabbing }
#tray.over-bowl { cursor: pointer }

.hint {
  position: absolute;
  inset: auto 0 0;
  margin: 0;
  font: italic 1.02rem/1.3 var(--font-heading);
  text-align: center;
  color: #dccfb2;
  pointer-events: none;
}

.score {
  grid-area: score;
  display: grid;
  grid-template-rows: minmax(70px, 1fr) auto;
  margin: 0;
  overflow: hidden;
  contain: size; /* It gives way to the loop's layers, so that the tray stays put. */
  border-radius: 10px;
  background: var(--panel);
}

.score div { position: relative }

figcaption {
  margin: 0;
  padding: 8px 12px;
  font-size: 0.78rem;
  text-wrap: balance;
  color: var(--muted-foreground);
}
