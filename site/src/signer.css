/* A table's cells and a list's rows cut off what doesn't wrap. */
.signer, small:has(> .signer) { white-space: normal; overflow-wrap: anywhere }

/* Each is a box of its own, so a name can't reverse the address, cover it or push it out of sight. */
.signer > * { display: inline-block; max-width: 100% }
.signer .name { overflow: clip }
.signer .address { padding: 0 0.35em; border: 1px solid var(--muted-foreground); border-radius: 0.4em; background: var(--muted); color: var(--foreground); font-size: 0.8rem }

td .signer .name { display: block }
