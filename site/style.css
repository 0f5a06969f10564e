@import "stet/look";
@import "./styles/paper.css";
@import "./styles/board.css";
@import "./styles/history.css";

/* The build works out the page's colors from this one. */
@palette { color: #4f6136; gray: warm; buttons: ink }

:root {
  --radius: 3px;
  --font-heading: Rockwell, "Roboto Slab", "Bitstream Charter", Georgia, "DejaVu Serif", serif;
  --font-typed: "Courier Prime", "Courier New", "Liberation Mono", ui-monospace, monospace;

  --background: light-dark(#f1eee4, #161613);
  --card: light-dark(#fffdf6, #21211d);
  --rule: light-dark(#37352e, #8f8c80);
  --stone: light-dark(#9a9c8e, #8b8d7f);
  --loose-stone: light-dark(#f1eee4, #33332d);
  --lagging: light-dark(#874800, #f8c476);
  --amber: light-dark(#c77700, #f5a623);
  --hollow: light-dark(#fbd88f, #5f3d0e);
  --stamp: light-dark(#b0261e, #ff9186);
  --ink: light-dark(#1f4788, #a3c3f7);  /* Putting a slip right is no disgrace, so it isn't in red. */
}

@media print {
  :root { --background: white; --card: white }
}

/* What people type may have no spaces to break at. */
.crew-summary, .crew-summary small, .person, .field-error, dialog :is(h2, p), .toasts { overflow-wrap: anywhere; white-space: normal }

.when { white-space: nowrap }

/* What a strip or a correction would take down. */
.preview { display: grid; grid-template-columns: 1fr 1fr; align-items: center; gap: 1rem; --section-label: 11px }
.preview .losses { min-height: 4lh; margin: 0; font-size: 0.875rem }

.brand { white-space: nowrap }
.own-name { max-width: min(12rem, 20vw); overflow: hidden; text-overflow: ellipsis; white-space: nowrap }
.people { --row-background: var(--card) }
.people select { max-width: 14rem; text-overflow: ellipsis }
.email { display: block }

/* On a phone, the toasts have to clear the navigation along the bottom. */
.toasts { --toasts-inset: auto 1rem 4.5rem auto }
.confirm-buttons button { min-height: 2.75rem }

.in-place-of-screen { display: grid; gap: 1rem; padding: clamp(1rem, 5vw, 3rem) 1rem }
.sign-in { width: 100%; max-width: 26rem; margin-inline: auto }
.masthead { display: grid; justify-items: center; gap: 0.5rem; text-align: center }
.masthead svg { max-width: 9rem }
.signed-out { visibility: hidden }
.sign-in-again { width: 26rem; border: 0; background: none; box-shadow: none }
.sign-in-again[open] { display: grid; gap: 1rem }
.sign-in-again > .row { order: -1 }
.sign-in-again::backdrop { background: var(--background) }
fieldset[name=code] { display: contents }
