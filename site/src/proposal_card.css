.proposal { --gap: 1.1rem; padding: clamp(1rem, 3vw, 1.75rem); border-top: 3px solid var(--primary) }
.place { color: var(--primary-text); font-size: 0.75rem; font-weight: 600; letter-spacing: 0.06em; text-transform: uppercase }
h2 { margin: 0.2rem 0 0.3rem; font: 700 1.75rem var(--font-heading) }
.reasoning { color: var(--muted-foreground); font-size: 1rem }
.lookalikes { margin: 0; padding: 0 0 0 0.75rem; border-left: 2px solid var(--border); color: var(--muted-foreground); list-style: none }
.outcome { margin: 0 }
button { min-height: 2.6rem; padding-inline: 1.1rem }
