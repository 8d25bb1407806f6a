@import "stet/look";

@palette { color: #c9372d; gray: warm }

:root {
  --font-heading: "Cooper Black", Rockwell, Georgia, "DejaVu Serif", serif;
  --radius: 10px;
  --paper: light-dark(#fbf2df, #1d1715);

  /* The drawings keep these colors in the dark too. */
  --ink: #3a2a26;
  --yolk: #ffcf3f;
  --ketchup: #c9372d;
}

/* Anything that belongs to a cook has the cook's name as a class, and takes their color from it. */
.dot { --apron: #17877b }
.gus { --apron: #3569c9 }
.mei { --apron: #a0449f }

html, body { background: var(--paper) }

.masthead {
  display: flex;
  flex-wrap: wrap;
  align-items: center;
  gap: .5rem 1.5rem;
  padding: .6rem max(1rem, 50vw - 47rem);
  background: var(--card);
  border-bottom: 5px double var(--ketchup);
}

h1 { margin: 0; font-size: 1.5rem; font-weight: 800; color: var(--primary-text) }
h1 span { font-style: italic; font-weight: 400; color: var(--foreground) }
h2 { margin: 0; font-size: 1.1rem; font-weight: 700 }

main { max-width: 96rem; margin: auto; padding: .75rem 1rem 2rem }

.play-area {
  display: grid;
  grid-template-columns: minmax(0, 1fr) 33rem;
  align-items: start;
  gap: .75rem;
  margin: 0;
  padding: 0;
}

.column { display: grid; grid-template-columns: minmax(0, 1fr); gap: .75rem }

.panel {
  background: var(--card);
  border: 1px solid var(--border);
  border-radius: 14px;
  box-shadow: 0 2px 0 var(--border);
}

.panel > header { display: flex; flex-wrap: wrap; align-items: center; padding: .4rem .75rem }
.panel > header h2 { margin-inline-end: auto }

.portrait { flex: none; width: 2.25rem; height: 2.25rem; background: #fbe9c4; border-radius: 50% }
.picture { position: relative }
.stage { overflow: hidden }
.scene { display: block; width: 100%; user-select: none }
.inked { stroke: var(--ink); stroke-width: 1.4; stroke-linejoin: round; stroke-linecap: round }
.doodle { flex: none; width: 1.5rem; height: 1.5rem; vertical-align: middle }

/* A notice may hold a link, which has no spaces to break at. */
.toast { overflow-wrap: anywhere }

/* What's said about the service lies over the picture, and any room that it adds is more sky. */
@media (width > 40rem) {
  .picture { display: grid; grid-template-columns: minmax(0, 1fr); background: #bfe5f7 }
  .picture > * { grid-area: 1 / 1 }
  .scene { align-self: end }
}

/* In one column, the routines come straight after the picture and the score. */
@media (max-width: 70rem) {
  main { max-width: 50rem; padding-inline: .5rem }
  .play-area { grid-template-columns: minmax(0, 1fr) }
  .column { display: contents }
  .timeline, .eggs { order: 1 }
  .delays { order: 2 }
}

@media (max-width: 50rem) {
  .masthead { gap: .25rem .5rem; padding-inline: .75rem }
  .masthead [role=tablist] { order: 1; justify-content: space-between; gap: 0; width: 100% }
  h1 { flex: 1; font-size: 1.15rem }
}
