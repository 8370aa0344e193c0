.bridge { display: grid; gap: 0; margin: 0 }
.bridge div { display: flex; justify-content: space-between; gap: 1rem; padding: 0.35rem 0 }
.bridge dt { color: inherit; font: inherit }
.bridge dd { margin: 0; font-variant-numeric: tabular-nums }

/* A ledger's total has one rule above it, and two below. */
.bridge div:last-child { margin-top: 0.25rem; border-top: 1px solid; border-bottom: 3px double; font-weight: 600 }
