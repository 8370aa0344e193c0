.meter { display: flex; gap: 2px; height: 0.625rem; overflow: hidden; border-radius: 1rem; background: var(--muted) }

/* Even the last cent stays in sight. */
.meter span { min-width: 6px; transition: width 0.5s ease }

.paired { background: var(--settled-soft) }
.explained { background: var(--settled) }
.left { background: var(--primary) }

.legend { display: flex; flex-wrap: wrap; gap: 0.25rem 1.25rem; margin: 0; padding: 0; list-style: none; color: var(--muted-foreground); font-size: 0.85rem }
.legend li { display: flex; align-items: center; gap: 0.4rem; margin: 0 }
.legend i { width: 0.6rem; height: 0.6rem; border-radius: 50% }

@media (prefers-reduced-motion: reduce) { .meter span { transition: none } }
