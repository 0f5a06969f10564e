/* The lines of a crew's sheet. */
.history td { font: 0.95rem/1.3 var(--font-typed) }
.history :is(.cell-line, .cell-near, .cell-hearting, .cell-far, .cell-score) { width: 4rem; text-align: center }
.history :is(.cell-line, .cell-score) { color: var(--muted-foreground) }
.history th:is(:first-child, :nth-child(n + 4)) { text-align: center }
.history .cell-signed { width: 13rem; overflow-wrap: anywhere }
.history .moved { color: var(--foreground); font-weight: 700 }
.history del { color: var(--muted-foreground); text-decoration-color: var(--stamp) }
.history .struck { color: var(--stamp) }
.history .corrected del { text-decoration-color: var(--ink) }
.history .corrected .struck { color: var(--ink) }

.correction { color: var(--ink); overflow-wrap: anywhere }
.correction p { font-weight: 700 }
.correction small { color: inherit }

/* The button keeps to the edge of its cell, and the words wrap short of it. */
@media screen {
  .history tbody tr > td.cell-entry[class]:has(.flag-button) { position: relative; padding-inline-end: 5.75rem }
}

.flag-button { position: absolute; inset: 50% 0.7rem auto auto; translate: 0 -50% }
.flag-note { color: var(--ink); overflow-wrap: anywhere }
.flag-note small { display: block; color: inherit }
.flag-note.open small { font-weight: 700 }
.flag-answers { margin-block: 0.35rem }
.history :is(.flag-button, .flag-answers) { font-family: var(--font-sans) }

.strip-order { display: grid; grid-template-columns: 7rem 1fr; align-items: center; gap: 1rem; padding-block: 0.5rem }
.strip-order .losses { display: block; margin-top: 0.6rem }

/* A phone has room only for the line's number and its entry, with the signature below. */
@media screen and (max-width: 52rem) {
  .history :is(table, tbody) { display: block }
  .history thead, .history td:nth-child(n + 4), .history tr:has(.stamp) .cell-signed { display: none }
  .history tbody tr { display: grid; grid-template-columns: 2rem minmax(0, 1fr); padding: 0.45rem 0.6rem }
  .history tbody tr + tr { border-top: 1px solid var(--rule) }
  .history tbody tr > td[class] { width: auto; height: auto; padding: 0; overflow: visible; border: 0; text-align: start }
  .history .cell-signed { grid-column: 2; color: var(--muted-foreground); font-size: 0.8rem }
  .history tbody tr > td.cell-entry[class]:has(.flag-button) { min-height: 2rem; padding-inline-end: 3.5rem }
  .flag-button { inset: 0 0 auto auto; translate: none }
  .flag-button svg { display: none }
  .history .cell-signed small { display: inline; font-size: inherit }
  .strip-order { grid-template-columns: 1fr; gap: 0.5rem; padding-top: 0 }
  .strip-order svg { max-width: 8rem }

  /* A flag is in the entry's cell, so that cell is opened up to let the signature in above it. */
  .history tbody tr:has(.flag-note) { grid-template-columns: 2rem minmax(0, 1fr) auto }
  .history tr:has(.flag-note) > .cell-entry { display: contents }
  .history tr:has(.flag-note) > .cell-signed { grid-column: 2 / -1 }
  .flag-note, .flag-answers { order: 1; grid-column: 2 / -1 }
  .flag-note ~ .flag-button { position: static; grid-area: 1 / 3 }
}
