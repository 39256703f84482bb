@import "stet/look";

@palette { color: #33489e; gray: warm }

:root {
  --font-serif: "Iowan Old Style", Charter, "Bitstream Charter", Cambria, Georgia, "Liberation Serif", serif;
  --desk: light-dark(#f3f0e8, #151413);
  --paper: light-dark(#fffefb, #1f1e1c);
  --rule: light-dark(#e2ddd0, #38352f);
  --highlight: light-dark(#fdf3c4, #3a3520);
  --gap-ink: light-dark(#b8242b, #ff9189);
  --gap-wash: light-dark(#fdf1ee, #33201e);
  --good-ink: light-dark(#1d6f45, #74d3a0);
  --overlap-ink: light-dark(#835800, #e8bd66);
}

html, body { background: var(--desk) }

.math { font-family: var(--font-serif); font-size: 1.08em }
.math var { font-style: italic }

/* A case's number and its squares on the map share these colors. */
.tinted {
  background: light-dark(oklch(0.94 0.045 var(--hue)), oklch(0.31 0.045 var(--hue)));
  color: light-dark(oklch(0.36 0.09 var(--hue)), oklch(0.9 0.06 var(--hue)));
}

.tinted.solid {
  background: light-dark(oklch(0.81 0.1 var(--hue)), oklch(0.48 0.1 var(--hue)));
  color: light-dark(oklch(0.26 0.07 var(--hue)), oklch(0.98 0.02 var(--hue)));
}

.bar, .app > main { max-width: 78rem; margin-inline: auto; padding-inline: 1.5rem }

.bar { display: flex; align-items: center; gap: 0.25rem; min-height: 4.5rem }

.bar h1 {
  display: flex;
  align-items: center;
  gap: 0.65rem;
  margin: 0 auto 0 0;
  font: 600 1.3rem/1.1 var(--font-serif);
  letter-spacing: 0;
}

.bar h1 small { display: block; margin-top: 0.15rem; color: var(--muted-foreground); font: 400 0.8rem/1.3 var(--font-sans) }

/* The logo is four squares, one of which is missing. */
.logo { display: grid; grid-template: repeat(2, 11px) / repeat(2, 11px); gap: 2px; flex: none }
.logo i { border-radius: 2px; background: var(--primary-text) }
.logo i:last-child { background: none; border: 1.5px dashed var(--gap-ink) }

.app > main {
  display: grid;
  grid-template-columns: minmax(0, 1fr) 25rem;
  align-items: start;
  gap: 1.25rem;
  padding-bottom: 4rem;
}

.app aside { position: sticky; top: 1rem; display: grid; gap: 1rem; max-height: calc(100dvh - 2rem); overflow-y: auto }

.panel { background: var(--paper); border: 1px solid var(--rule); border-radius: 10px }

/* A field that looks like writing on the page until it's pointed at. */
textarea.prose {
  display: block;
  width: calc(100% + 0.4rem);
  min-height: 0;
  max-height: none;
  margin-left: -0.4rem;
  padding: 0.2rem 0.4rem;
  border: 0;
  background: none;
  box-shadow: none;
  resize: none;
}

textarea.prose:hover, textarea.prose:focus { background: color-mix(in srgb, var(--desk) 60%, transparent) }
textarea.prose::placeholder { font-style: italic }

/* With no room beside the proof, the verdict goes above it and the map below. */
@media (max-width: 62rem), print {
  .app > main { grid-template-columns: minmax(0, 1fr); gap: 0.75rem }
  .app aside { display: contents }
  .verdict { order: -1 }
  .explorer { width: 100%; max-width: 32rem; margin-inline: auto }
}

@media (max-width: 40rem) {
  .bar, .app > main { padding-inline: 0.6rem }
  .bar { flex-wrap: wrap; justify-content: end; gap: 0 0.25rem; padding-block: 0.6rem }
  .bar h1 { flex-basis: 100%; margin-bottom: 0.25rem; font-size: 1.2rem }
}

@media print {
  html, body { background: none }
  .bar, .unreadable, .explorer, .to-do, .condition-form, .sortable-handle, .app button:not(.plain) { display: none !important }
  .panel { border: 0; box-shadow: none !important }
  textarea.prose:placeholder-shown { display: none }
}
