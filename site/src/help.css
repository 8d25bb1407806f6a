.opener { margin-inline-start: auto }
.help { width: min(44rem, 100vw - 1.5rem); max-width: none }
header { display: flex; align-items: center; justify-content: space-between }
h2, h3 { font-family: var(--font-heading) }
ul { display: grid; gap: .4rem; padding-left: 1.1rem }

.cards { display: grid; grid-template-columns: max-content 1fr; gap: .4rem .75rem; font-size: .85rem }
dt { font-weight: 700; color: var(--foreground) }
dd { margin: 0 }
small { color: var(--muted-foreground); white-space: nowrap }
