aside {
  grid-area: controls;
  display: flex;
  flex-direction: column;
  gap: 18px;
  padding: 14px 12px;
  border-radius: 10px;
  background: var(--panel);
}

section { display: grid; gap: 8px }

h2 {
  margin: 0;
  font: 600 0.7rem/1 var(--font-sans);
  letter-spacing: 0.09em;
  text-transform: uppercase;
  color: var(--muted-foreground);
}

.choices { display: grid; grid-template-columns: repeat(auto-fit, minmax(48px, 1fr)); gap: 4px }
.choices.tools { grid-template-columns: repeat(auto-fit, minmax(68px, 1fr)) }

.choices button {
  flex-direction: column;
  gap: 3px;
  height: auto;
  padding: 8px 2px 6px;
  font-size: 0.8rem;
}

button[aria-pressed="true"] {
  background: rgb(224 178 95 / 0.18);
  box-shadow: inset 0 0 0 1px var(--primary);
  color: #f7e2b4;
}

label { gap: 0; font-size: 0.8rem; font-weight: 400 }
label span { display: flex; justify-content: space-between }
output, small { color: var(--muted-foreground); font-variant-numeric: tabular-nums }
small { font-size: 0.72rem; line-height: 1.35 }

/* The margin is half a slider's thumb, so that a dot lines up with the thumb's middle. */
.rates { position: relative; height: 7px; margin: 0 9px }

.rates i {
  position: absolute;
  width: 7px;
  height: 7px;
  translate: -50%;
  border-radius: 50%;
  background: hsl(var(--hue) 90% 70%);
}

@media (max-width: 999px) {
  aside { display: grid; grid-template-columns: repeat(auto-fit, minmax(min(290px, 100%), 1fr)); gap: 14px 24px }
  section { align-content: start }
  .playing { display: flex; flex-wrap: wrap; align-content: end }
  .playing button { flex: 1 }
  .swaying { grid-column: 1 / -1; grid-template-columns: 1fr 1fr; align-items: start; column-gap: 24px }
  .swaying :is(h2, .choices, small) { grid-column: 1 / -1 }
  .choices.tools { grid-template-columns: repeat(4, 1fr) }
}

@media (min-width: 1000px) and (max-height: 720px) {
  aside { gap: 12px; padding-block: 10px }
  section { gap: 6px }
  .choices.tools button { flex-direction: row; padding-block: 6px }
}
