.strip {
  width: 100%;
  height: 30px;
  overflow: visible;
  border-radius: 3px;
  background: rgb(255 255 255 / 0.06);
  fill: none;
}

.along, .across, .blow, .now { vector-effect: non-scaling-stroke }

.held { stroke: rgb(143 220 245 / 0.16) }
.along { stroke: rgb(143 220 245 / 0.45) }
.across { stroke: rgb(143 220 245 / 0.9) }
.blow { stroke: hsl(var(--hue) 90% 70%); stroke-width: 6px; stroke-linecap: round }
.now { stroke: var(--state); stroke-width: 2px }
