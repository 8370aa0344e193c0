.months { display: grid; gap: 0.75rem; padding: 0; list-style: none }
.months li { margin: 0 }
.months a { display: grid; grid-template-columns: 14rem 1fr 13rem; gap: 0.75rem 2rem; align-items: center; color: inherit; text-decoration: none }
.months h2 { margin: 0; font: 600 1.3rem var(--font-heading) }
.months a:hover { border-color: var(--primary) }
.standing { justify-self: end; color: var(--muted-foreground) }
.standing strong { color: var(--primary-text); font-size: 1.15rem; font-variant-numeric: tabular-nums }

@media (max-width: 48rem) {
  .months a { grid-template-columns: 1fr }
  .standing { justify-self: start }
}
