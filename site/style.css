@import "stet/look";

/* The build works out the page's colors from this one. `stet doc PAGE-PARTS.look` has the other settings, and the classes. */
@palette { color: #4f6136; gray: warm; buttons: ink }

:root {
  --stone: light-dark(#8e9083, #a3a596);
  --loose-stone: light-dark(#ece9df, #3c3c36);
  --lagging: light-dark(#955000, #f3b559);
  --gap: light-dark(#fbd88f, #6b4510);
  --stamp: light-dark(#b0261e, #ff9186);
  --font-typed: "Courier Prime", "Courier New", "Liberation Mono", ui-monospace, monospace;
}

.sign-in { width: 100%; max-width: 24rem; margin-inline: auto }
.signed-out { visibility: hidden }
.sign-in-again { width: 26rem; border: 0; background: none; box-shadow: none }
.sign-in-again[open] { display: grid; gap: 1rem }
.sign-in-again > .row { order: -1 }
.sign-in-again::backdrop { background: var(--background) }
fieldset[name=code] { display: contents }
