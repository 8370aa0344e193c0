.guide { width: 100%; max-width: 54rem; margin-inline: auto }
.ending { display: grid; justify-items: center; gap: 0.75rem; padding: 3.5rem 1.5rem; text-align: center }
.ending h2 { font-size: 1.6rem }
.ending p { color: var(--muted-foreground) }
.ending .coin { font-size: 3rem }

@media (prefers-reduced-motion: no-preference) { .ending .coin { animation: flip 0.9s ease-out } }
@keyframes flip { from { transform: translateY(-1.5rem) rotateY(720deg) } }
