@import "stet/look";

@palette { color: #a62b1f; gray: warm }

:root {
  --font-heading: "Iowan Old Style", "Palatino Linotype", Palatino, Georgia, serif;
  --spacing: 3.75px;

  /* A scroll bar that comes up, as when something is selected, mustn't move or shrink the drawing. */
  scrollbar-gutter: stable;

  /* The drawings are on paper, so their colors are the same in dark mode. */
  --paper: #f7efdd;
  --plaster: #eadcbc;
  --ink: #2a1c14;
  --faint-ink: #77624c;
}

/* A screen with a drawing has a panel beside it, which goes below it in a narrow window. */
.workspace { display: grid; grid-template-columns: minmax(0, 1fr) 22rem; gap: 1.5rem; align-items: start }
.drawing { position: sticky; top: 0.75rem; display: grid; grid-template-columns: minmax(0, 1fr); gap: 0.5rem }
.toolbar { display: flex; flex-wrap: wrap; align-items: center; gap: 0.4rem 1rem; min-height: 2.1rem }
.toolbar .end { margin-inline-start: auto }

.panel { display: grid; grid-template-columns: minmax(0, 1fr); gap: 1rem }
.panel section { display: grid; grid-template-columns: minmax(0, 1fr); gap: 0.6rem }
.panel section + section { padding-top: 1rem; border-top: 1px solid var(--border) }
.panel :is(h2, h3, p, ul, dl) { margin: 0 }
.panel h2 { font-size: 1.25rem }
.panel h3 { color: var(--muted-foreground); font: 600 0.75rem var(--font-sans); letter-spacing: 0.05em; text-transform: uppercase }

@media (width < 56rem) {
  .workspace { grid-template-columns: minmax(0, 1fr) }
  .drawing { position: static }
}
