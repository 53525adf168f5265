footer { grid-area: ledger; display: flex; flex-wrap: wrap; justify-content: space-between; gap: 8px 24px }

p {
  margin: 0;
  font-size: 0.85rem;
  font-variant-numeric: tabular-nums;
  color: var(--muted-foreground);
}

b { font-weight: 600; color: var(--foreground) }

/* This figure changes with every drop, and would otherwise jog the rest of the line. */
.air { display: inline-block; min-width: 2ch; text-align: end }

/* These words change as the water moves, and mustn't slide Retune to where Keep was. */
#drift { width: 13em }

.pair { flex-wrap: nowrap }
