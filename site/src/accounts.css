.share-0 { --share: #cdbfa6 }
.share-1 { --share: var(--yolk) }
.share-2 { --share: #4caf62 }
.share-3 { --share: var(--ketchup) }

.shares { display: flex; height: .7rem; margin: 0 .75rem; overflow: hidden; border-radius: 1rem }
.shares span { background: var(--share) }

dl { display: flex; flex-wrap: wrap; justify-content: space-between; gap: 0 1rem; margin: .5rem .75rem; font-size: .85rem }
dl div { display: flex; align-items: center; gap: .3rem }
dl div::before { content: ""; width: .65rem; height: .85rem; background: var(--share); border-radius: 50% / 60% 60% 40% 40% }
dd { min-width: 2ch; margin: 0; font-weight: 700; font-variant-numeric: tabular-nums }
ul { margin: 0 .75rem .6rem; padding-left: 1.1rem; font-size: .85rem; color: var(--primary-text) }

.delays { overflow: hidden }
:is(.delays, .by-cook) :global(:is(td, th)) { height: auto; padding-block: .3rem; background: var(--card) }
:is(.delays, .by-cook) > :global(div) { margin: 0 .75rem .75rem }

@media (max-width: 34rem) {
  dl { display: grid; grid-template-columns: 1fr 1fr }
  :is(.delays, .by-cook) :global(table) { min-width: 0 }
  :is(.delays, .by-cook) :global(:is(td, th, th button)) { min-width: 0; margin: 0; padding-inline: 0; font-size: .75rem }
  .delays :global(td), .delays :global(td *) { white-space: normal }
  .delays :global(th:not(:last-child)) { padding-right: .4rem }
  :is(.delays, .by-cook) :global(th svg) { display: none }
}
