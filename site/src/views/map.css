.squares {
  display: grid;
  grid-template-columns: repeat(var(--columns), minmax(0, 1fr));
  gap: 2px;
  border-radius: 4px;
}

.square {
  position: relative;
  display: grid;
  place-items: center;
  aspect-ratio: 1;
  min-height: 0;
  overflow: hidden;
  border-radius: 4px;
  font-size: 0.72rem;
  line-height: 1;
  font-variant-numeric: tabular-nums;
  cursor: pointer;
  user-select: none;
  transition: background-color 0.35s, opacity 0.15s;
}

.plane .square { font-size: 0.6rem }
.square.excluded { background: var(--desk); color: var(--muted-foreground) }

.square.hole {
  border: 1.5px dashed var(--gap-ink);
  background: var(--gap-wash);
  color: var(--gap-ink);
  font-size: 0.75rem;
  font-weight: 700;
}

.square.shared::after {
  content: "";
  position: absolute;
  top: 0;
  right: 0;
  border: 4px solid currentColor;
  border-bottom-color: transparent;
  border-left-color: transparent;
}

.square.faded { opacity: 0.2 }
.squares .square:hover { outline: 2px solid var(--muted-foreground) }
.squares .square.picked { z-index: 1; outline: 2.5px solid var(--foreground) }

.plane {
  display: grid;
  grid-template: "up-name . ." auto "up squares ." auto ". across across-name" auto / auto minmax(0, 1fr) auto;
  gap: 2px 4px;
}

.plane .squares { grid-area: squares }
.axis { display: flex; color: var(--muted-foreground); font-size: 0.68rem }
.axis span { display: grid; flex: 1 1 0; place-items: center; min-width: 0 }
.axis .zero { color: var(--foreground); font-weight: 700 }
.axis.up { grid-area: up; flex-direction: column-reverse }
.axis.up span { justify-items: end }
.axis.across { grid-area: across }
.name { line-height: 1; text-align: right }
.name.up { grid-area: up-name }
.name.across { grid-area: across-name }

.legend { display: flex; flex-wrap: wrap; gap: 0.2rem 0.8rem; margin: 0; padding: 0; list-style: none }
.legend li { display: flex; align-items: center; gap: 0.3rem; margin: 0; color: var(--muted-foreground); font-size: 0.75rem }
.legend .square { --hue: 255; width: 0.85rem; border-radius: 3px; cursor: default }
