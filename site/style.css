@import "stet/look";

@palette { color: #e0b25f; gray: cool }

:root {
  --font-heading: "Iowan Old Style", "Palatino Linotype", Palatino, Georgia, serif;
  --panel: rgb(6 12 17 / 0.55);
  --water: #5cc0e4;
}

main {
  display: grid;
  grid-template: auto minmax(400px, 1fr) auto auto / minmax(0, 1fr);
  gap: 10px;
  min-height: 100dvh;
  padding: 10px 18px 12px;
  background: radial-gradient(ellipse 70% 75% at 36% 32%, #213745, #0b1218);
}

main > header { display: flex; flex-wrap: wrap; align-items: center; gap: 8px }

h1 { margin: 0 auto 0 0; font-size: 1.5rem; font-weight: 500; color: #f3e3c0 }

.room { position: relative }

/* A canvas is sized by the box round it, and never the other way. */
canvas { position: absolute; inset: 0; width: 100%; height: 100% }

#tray { touch-action: none }
