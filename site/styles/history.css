/* The lines of a crew's sheet. */
.history td { font: 0.95rem/1.3 var(--font-typed) }
.history :is(.cell-line, .cell-near, .cell-hearting, .cell-far, .cell-score) { width: 4rem; text-align: center }
.history :is(.cell-line, .cell-score) { color: var(--muted-foreground) }
.history th:is(:first-child, :nth-child(n + 4)) { text-align: center }
.history .cell-signed { width: 13rem; overflow-wrap: anywhere }
.history .moved { color: var(--foreground); font-weight: 700 }
.history del { color: var(--muted-foreground); text-decoration-color: var(--stamp) }
.history .struck { color: var(--stamp) }
.history .corrected del { text-decoration-color: var(--ink) }
.history .corrected .struck { color: var(--ink) }

.correction { color: var(--ink); overflow-wrap: anywhere }
.correction p { font-weight: 700 }
.correction small { color: inherit }

.strip-order { display: grid; grid-template-columns: 7rem 1fr; align-items: center; gap: 1rem; padding-block: 0.5rem }
.strip-order .losses { display: block; margin-top: 0.6rem }

/* A phone has room only for the line's number and its entry, with the signature below. */
@media screen and (max-width: 52rem) {
  .history :is(table, tbody) { display: block }
  .history thead, .history td:nth-child(n + 4), .history tr:has(.stamp) .cell-signed { display: none }
  .history tbody tr { display: grid; grid-template-columns: 2rem minmax(0, 1fr); padding: 0.45rem 0.6rem }
  .history tbody tr + tr { border-top: 1px solid var(--rule) }
  .history tbody tr > td[class] { width: auto; height: auto; padding: 0; overflow: visible; border: 0; text-align: start }
  .history .cell-signed { grid-column: 2; color: var(--muted-foreground); font-size: 0.8rem }
  .history .cell-signed small { display: inline; font-size: inherit }
  .strip-order { grid-template-columns: 1fr; gap: 0.5rem; padding-top: 0 }
  .strip-order svg { max-width: 8rem }
}
