/* The card lies over the street and the wall. Its bottom margin is as deep as the part of the
   picture where cooks can be, so a card that needs more room pushes the picture down. */
.verdict {
  --edge: var(--ketchup);
  display: grid;
  grid-template-columns: minmax(6rem, 15%) 1fr fit-content(37%);
  align-items: center;
  gap: .75rem;
  width: min(50rem, 98%);
  margin: 1% auto 22.5%;
  padding: .5rem .75rem;
  background: var(--card);
  border: 3px solid var(--edge);
  border-radius: 14px;
  box-shadow: 0 6px 24px #0005;
}

.won { --edge: #3f9a4d; background: color-mix(in srgb, var(--edge) 16%, var(--card)) }
.verdict h2 { font-family: var(--font-heading); line-height: 1.2 }
.won h2 { font-size: clamp(1.1rem, 5vw, 1.6rem) }
.won :global(button:not(.primary)) { background: var(--card) }
.verdict p { margin: .4rem 0; font-size: .85rem; line-height: 1.3 }
.verdict .result { font-size: .78rem; color: var(--muted-foreground) }
.row { --gap: .4rem }

.standings { margin: 0 0 .5rem; padding: 0; list-style: none; font-size: .78rem; line-height: 1.3 }
.standings li { display: flex; align-items: center; gap: .3rem; margin: .15rem 0 }
.standings b { white-space: nowrap; color: var(--primary-text) }
.met b { color: light-dark(#1f6b2c, #8fe09c) }

.alarm {
  position: absolute;
  inset: 19% 0 auto;
  text-align: center;
  margin: 0;
  padding: .5rem .75rem;
  font-size: .9rem;
  color: white;
  background: var(--ketchup);
}

/* On a phone they'd hide the whole picture, so they go below it. */
@media (max-width: 40rem) {
  .alarm { position: static }
  .verdict { grid-template-columns: 7rem 1fr; gap: .25rem 1rem; width: auto; margin: .5rem; box-shadow: none }
  .next { grid-column: 1 / -1 }
}
