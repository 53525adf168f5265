.help { width: min(40rem, 100vw - 2rem); max-width: none }

h2 { outline: none }
h3 { margin: 1rem 0 0.4rem }
p, ul { margin: 0.6rem 0; line-height: 1.5; color: inherit }

.keys { display: block; columns: 2; column-gap: 2.5rem }

footer { display: flex; justify-content: end; margin-top: 1rem }
