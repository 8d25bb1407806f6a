.opener { margin-inline-start: auto }
.help { width: min(44rem, 100vw - 1.5rem); max-width: none }
header { display: flex; align-items: center; justify-content: space-between }
h2, h3 { font-family: var(--font-heading) }
ul { display: grid; gap: .4rem; padding-left: 1.1rem }

.cards { display: grid; grid-template-columns: max-content 1fr; gap: .4rem .75rem; font-size: .85rem }
dt { font-weight: 700; color: var(--foreground) }
dd { margin: 0 }

/* A card's time stays on one line if it can. */
small { display: inline-block; color: var(--muted-foreground) }

/* Beside its name, a card's text would only have room for a word or two. */
@media (max-width: 22rem) { .cards { grid-template-columns: 1fr } }
