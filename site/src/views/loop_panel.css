section {
  --state: var(--muted-foreground);
  grid-area: loop;
  display: grid;
  gap: 6px;
  padding: 10px 12px;
  border: 1px solid transparent;
  border-radius: 10px;
  outline: none;
  background: var(--panel);
}

.loop-waiting { --state: #ffd27a; border: 1px dashed var(--state) }
.loop-recording { --state: #ff8585; border-color: var(--state) }
.loop-playing { --state: #8fe3b0 }

.buttons { display: grid; grid-template-columns: 1fr 1fr; gap: 8px }
.buttons button { min-width: 0; padding-inline: 4px }

.record :global(svg) { color: #ff6b6b; fill: currentColor }
.record[aria-pressed="true"] { background: #3a2f18; color: var(--state) }
.loop-waiting .record :global(svg) { color: inherit; fill: none }
.loop-recording .record { background: #b3261e; color: white }
.loop-recording .record :global(svg) { color: inherit }

p { margin: 0; font-size: 0.8rem; color: var(--state) }
