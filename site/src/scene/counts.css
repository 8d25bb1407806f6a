.counts { display: none; padding: .2rem .5rem; color: var(--ink); background: #cdebdf }
p { display: flex; align-items: center; gap: .25rem; margin: 0; font-size: .85rem; font-weight: 700; font-variant-numeric: tabular-nums }
b { width: 2.2rem; color: white; text-align: center; background: var(--apron); border-radius: 5px }

/* Each has a fixed share of the row, so that nothing moves as the counts change. */
span { display: flex; flex: 1; align-items: center; gap: .15rem; white-space: nowrap }
span:last-child { flex-grow: .8 }

@media (max-width: 40rem) {
  .counts { display: block }
}
