.legend { display: flex; flex-wrap: wrap; gap: .25rem 1rem; font-size: .85rem; color: var(--muted-foreground) }
.legend span::before { content: ""; display: inline-block; width: .7em; height: .7em; margin-inline-end: .4em; border-radius: 2px; background: var(--braider) }
q { font-family: var(--font-heading); font-size: 1.15rem; font-weight: 400; overflow-wrap: anywhere }
