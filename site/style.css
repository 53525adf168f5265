@import "stet/look";

@palette { color: #e0b25f; gray: cool }

:root {
  --font-heading: "Iowan Old Style", "Palatino Linotype", Palatino, Georgia, serif;
  --panel: rgb(6 12 17 / 0.55);
}

main {
  display: grid;
  grid-template:
    "header   header header" auto
    "controls stage  score" minmax(400px, 1fr)
    "cards    cards  cards" auto
    "ledger   ledger ledger" auto
    / 190px minmax(0, 1fr) clamp(240px, 26vw, 460px);
  gap: 10px;
  min-height: 100dvh;
  padding: 10px 18px 12px;
  background: radial-gradient(ellipse 70% 75% at 36% 32%, #213745, #0b1218);
}

main > header { grid-area: header; display: flex; flex-wrap: wrap; align-items: center; gap: 8px }

h1 { margin: 0 auto 0 0; font-size: 1.5rem; font-weight: 500; color: #f3e3c0 }

/* At the foot of the window, a toast would cover the cards and the Retune button. */
.toasts { --toasts-inset: 3.8rem 1.5rem auto auto; overflow-wrap: anywhere }
