aside { display: grid; gap: 1.75rem; padding-top: 0.5rem }
aside h3 { margin-bottom: 0.4rem }

.ending { display: grid; justify-items: center; gap: 0.75rem; padding: 3.5rem 1.5rem; text-align: center }
.ending h2 { margin: 0; font: 700 1.75rem var(--font-heading) }
.ending p { color: var(--muted-foreground) }
.ending .coin { font-size: 3rem }

@media (prefers-reduced-motion: no-preference) { .ending .coin { animation: flip 0.9s ease-out } }
@keyframes flip { from { transform: translateY(-1.5rem) rotateY(720deg) } }
