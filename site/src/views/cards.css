.cards {
  grid-area: cards;
  display: grid;
  grid-template-columns: repeat(auto-fill, minmax(148px, 1fr));
  gap: 8px;
  margin: 0;
  padding: 0;
  list-style: none;
  outline: none;
}

@media (min-width: 1130px) {
  .cards { grid-template-columns: repeat(7, minmax(0, 1fr)) }
}

li {
  --tint: hsl(var(--hue) 90% 70%);
  position: relative;
  margin: 0;
  padding: 4px 4px 8px;
  border-radius: 10px;
  background: linear-gradient(hsl(var(--hue) 60% 50% / 0.16), transparent 70%), var(--panel);
  box-shadow: inset 0 2px var(--tint);
  transition: background-color 2s;
}

li.ringing { background-color: hsl(var(--hue) 40% 14%); transition-duration: 0.05s }

.strike {
  display: flex;
  align-items: baseline;
  justify-content: start;
  gap: 6px;
  width: calc(100% - 24px);
  padding: 4px 0 2px 5px;
  border-radius: 8px;
}

.strike:hover { background: rgb(255 255 255 / 0.06) }
.strike kbd { align-self: center }
.strike strong { font: 600 1.45rem/1.2 var(--font-heading); color: var(--tint) }

.cents { font-size: 0.8rem; font-variant-numeric: tabular-nums; color: var(--muted-foreground) }
.cents.off { color: #ffd27a }

.tuner { display: flex; align-items: center; gap: 2px }
.tuner :global(input) { flex: 1; width: 0; min-width: 0 }

p {
  display: flex;
  justify-content: space-between;
  margin: 0;
  padding: 0 6px;
  font-size: 0.72rem;
  font-variant-numeric: tabular-nums;
  white-space: nowrap;
  color: var(--muted-foreground);
}

.remove { position: absolute; top: 5px; right: 2px; opacity: 0.6 }
.remove:hover, .remove:focus-visible { opacity: 1 }

li.add {
  display: grid;
  min-height: 88px;
  padding: 0;
  border: 1px dashed rgb(255 255 255 / 0.2);
  background: none;
  box-shadow: none;
}

.add > :global(button) { height: auto }
