.month-header { display: grid; gap: 0.6rem }
.headline { display: flex; flex-wrap: wrap; align-items: baseline; gap: 0 1rem }
.headline h1 { font-size: 2rem }

.unexplained { margin-inline-start: auto; color: var(--muted-foreground) }
.unexplained strong { color: var(--primary-text); font-size: 2.25rem; font-variant-numeric: tabular-nums; letter-spacing: -0.02em }
.unexplained.done strong { color: var(--settled) }

.steps { display: flex; gap: 1.75rem; margin-top: 0.5rem; border-bottom: 1px solid var(--border); counter-reset: step }
.steps a { display: flex; align-items: center; gap: 0.5rem; margin-bottom: -1px; padding: 0.6rem 0; border-bottom: 2px solid transparent; color: var(--muted-foreground); font-weight: 500; text-decoration: none }
.steps a::before { counter-increment: step; content: counter(step) / ""; display: grid; place-items: center; width: 1.35rem; height: 1.35rem; border-radius: 50%; background: var(--muted); font-size: 0.75rem }
.steps a:hover, .steps a[aria-current] { color: var(--foreground) }
.steps a[aria-current] { border-color: var(--primary) }
.steps a[aria-current]::before { background: var(--primary); color: var(--primary-foreground) }

@media (max-width: 40rem) {
  .unexplained { flex-basis: 100% }
  .steps { justify-content: space-between; gap: 0.5rem }
}

@media print { .steps { display: none } }
