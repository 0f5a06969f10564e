/* The lines of a crew's sheet. */
.history td { font: 0.95rem/1.3 var(--font-typed) }
.history :is(.cell-line, .cell-near, .cell-hearting, .cell-far, .cell-score) { width: 4rem; text-align: center }
.history :is(.cell-line, .cell-score) { color: var(--muted-foreground) }
.history .moved { color: var(--foreground); font-weight: 700 }
.history del { color: var(--muted-foreground); text-decoration-color: var(--stamp) }
.history .struck { color: var(--stamp) }

.strip-order { display: grid; grid-template-columns: 7rem 1fr; align-items: center; gap: 1rem; padding-block: 0.5rem }
.strip-order .losses { display: block; margin-top: 0.6rem }

/* A phone has room only for the line, the entry and who signed it. */
@media screen and (max-width: 52rem) {
  .history :is(th, td):nth-child(n + 4) { display: none }
  .history :is(th, td) { padding-inline: 0.4rem; font-size: 0.8rem }
  .history th { font-size: 0.65rem }
  .history .cell-line { width: 2rem }
  .history .cell-signed { width: 28%; overflow-wrap: anywhere }
  .history .cell-signed small, .history .struck { display: block }
  .strip-order { grid-template-columns: 1fr; gap: 0.25rem }
  .strip-order svg { max-width: 7rem }
}
