.comparison { display: grid; grid-template-columns: 1fr 1fr; gap: 1px; overflow: hidden; border: 1px solid var(--border); border-radius: var(--radius); background: var(--border) }
.half { display: grid; align-content: start; gap: 0.6rem; min-width: 0; padding: 1rem; background: var(--card) }
h3, dt { color: var(--muted-foreground); font: 600 0.72rem var(--font-sans); letter-spacing: 0.06em; text-transform: uppercase }

.line { display: flex; align-items: baseline; justify-content: space-between; gap: 1rem; overflow-wrap: anywhere }
.line small { display: block; color: var(--muted-foreground) }
.figures { flex: none; text-align: end }
.terms { grid-column: 1 / -1; max-width: none; margin: 0; padding: 0.6rem 1rem; background: var(--card); text-align: center }
.amount, dd { font-size: 1.15rem; font-weight: 600; font-variant-numeric: tabular-nums; white-space: nowrap }
mark { padding: 0 1px; border-radius: 2px; background: light-dark(#ffdcb0, #7a4318); color: inherit }

.equation { display: flex; grid-column: 1 / -1; justify-content: center; gap: 0.25rem 3.5rem; margin: 0; padding: 0.8rem 1rem; background: var(--muted); text-align: center }
.equation div { display: block; position: relative }
.equation dd { margin: 0 }
.equation div::before { position: absolute; bottom: 0; left: -2.1rem; color: var(--muted-foreground); font-size: 1.15rem }
.equation div:nth-child(2)::before { content: "=" }
.equation div:nth-child(3)::before { content: "+" }
.equation div:nth-child(3) dd { color: var(--primary-text) }

/* A payout may have hundreds of entries, which would push its sum and its buttons far away. */
@media screen { .comparison:has(.terms) .half { max-height: 25rem; overflow-y: auto } }

@media (max-width: 40rem) {
  .comparison { grid-template-columns: 1fr }
  .equation { flex-direction: column; padding-left: 2.25rem }
  .equation div { display: flex; align-items: baseline; justify-content: space-between }
  .equation div::before { left: -1.25rem }
}
