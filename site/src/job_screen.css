.braiders { --column-width: 16rem; --gap: 1.5rem }
.braider { padding-top: .75rem; border-top: 4px solid var(--braider) }
.braider h3 small { font: 400 .85rem var(--font-sans) }
.hold { min-width: 5.5rem }
.remark p { margin-top: .25rem; white-space: pre-line; overflow-wrap: anywhere }
