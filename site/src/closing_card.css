.closing { align-content: start }
.closing p, .closing ul { color: var(--muted-foreground) }
.closing button, .stamp { width: fit-content }

.stamp { display: flex; align-items: center; gap: 0.5rem; margin: 0.5rem 0; padding: 0.4rem 1rem; rotate: -3deg; border: 4px double; border-radius: 0.4rem; color: var(--settled); font-size: 1.5rem; letter-spacing: 0.12em; text-transform: uppercase }
