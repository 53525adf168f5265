section {
  --state: var(--muted-foreground);
  grid-area: loop;
  display: grid;
  gap: 6px;
  padding: 10px 12px;
  border: 1px solid transparent;
  border-radius: 10px;
  outline: none;
  background: var(--panel);
}

.loop-waiting { --state: #ffd27a; border: 1px dashed var(--state) }
.loop-recording { --state: #ff8585; border-color: var(--state) }
.loop-playing { --state: #8fe3b0 }

.buttons { display: grid; grid-template-columns: 1fr 1fr; gap: 8px }
.buttons button { min-width: 0; gap: 4px; padding-inline: 2px; font-size: 0.8rem }

.record :global(svg) { color: #ff6b6b; fill: currentColor }
.record[aria-pressed="true"] { background: #3a2f18; color: var(--state) }
.loop-waiting .record :global(svg) { color: inherit; fill: none }
.loop-recording .record { background: #b3261e; color: white }
.loop-recording .record :global(svg) { color: inherit }

p { margin: 0; font-size: 0.8rem; color: var(--state) }

ol { display: grid; gap: 4px; margin: 0; padding: 0; list-style: none }
ol:empty { display: none }

li { display: grid; grid-template-columns: 1.5ch minmax(0, 1fr) 28px 28px; align-items: center; gap: 2px; margin: 0 }
li > span { font-size: 0.75rem; color: var(--muted-foreground) }

.draft :global(.strip) { background: rgb(255 107 107 / 0.16) }
.silent :global(.strip) { opacity: 0.35 }
.loop-paused :global(.strip) { filter: saturate(0.5) brightness(0.8) }

/* Beside the tray, the panel grows upward, so its buttons go last and stay where they are. */
@media (min-width: 640px) {
  .buttons { order: 1 }
  ol { order: -1 }
}
