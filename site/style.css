@import "stet/look";

@palette { color: #e0b25f; gray: cool }

:root {
  --font-heading: "Iowan Old Style", "Palatino Linotype", Palatino, Georgia, serif;
  background: #0b1218;
  --panel: rgb(6 12 17 / 0.55);
}

main {
  --stage-height: 400px;
  display: grid;
  grid-template:
    "header   header header" auto
    "controls stage  score" 1fr
    "controls stage  loop" auto
    "cards    cards  cards" auto
    "ledger   ledger ledger" auto
    / 190px minmax(0, 1fr) clamp(240px, 26vw, 460px);
  gap: 10px;
  min-height: 100dvh;
  padding: 10px 18px 12px;
  background: radial-gradient(ellipse 70% 75% at 36% 32%, #213745, #0b1218);
}

main > header { grid-area: header; display: flex; flex-wrap: wrap; align-items: center; gap: 8px }

h1 { margin: 0 auto 0 0; font-size: 1.5rem; font-weight: 500; color: #f3e3c0 }

/* On a tablet, the controls go under the tray and its score. */
@media (max-width: 999px) {
  main {
    --stage-height: min(60vw, 80dvh);
    grid-template:
      "header   header" auto
      "stage    score" 1fr
      "stage    loop" auto
      "controls controls" auto
      "cards    cards" auto
      "ledger   ledger" auto
      / minmax(0, 1fr) 30vw;
  }
}

@media (max-width: 639px) {
  main {
    /* Record is under the tray, and stays in view with it. */
    --stage-height: min(100vw, 100dvh - 8rem);
    grid-template:
      "header" auto
      "stage" var(--stage-height)
      "loop" auto
      "controls" auto
      "ledger" auto
      "score" 360px
      "cards" auto
      / minmax(0, 1fr);
    padding-inline: 10px;
  }

  main > header { flex-wrap: nowrap; gap: 2px }
  h1 { font-size: 1.1rem; line-height: 1.1 }
}

/* At the foot of the window, a toast would cover the cards and the Retune button. */
.toasts { --toasts-inset: 3.8rem 1.5rem auto auto; overflow-wrap: anywhere }

/* The look measures a toast by the window's whole width, which includes any scroll bar. */
.toasts { max-width: calc(100% - 2rem) }

/* A link that has to be copied by hand can run to thousands of characters. */
.toast { max-height: 50dvh; overflow-y: auto; align-items: safe center }
