@import "stet/look";

@palette { color: #e0b25f; gray: cool }

:root {
  --font-heading: "Iowan Old Style", "Palatino Linotype", Palatino, Georgia, serif;
}

main {
  background: radial-gradient(ellipse 70% 75% at 35% 30%, #1f3340, #0b1218) fixed #0b1218;
}

#tray { display: block; width: 100%; height: 100dvh; touch-action: none }
