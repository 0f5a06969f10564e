/* The standings. This restyles extra/data_table, so it can't be scoped to one file's views. */
.standings tr:has(.own) { --row-background: color-mix(in srgb, var(--primary-text) 9%, var(--card)) }
.standings :is(.cell-place, .cell-near, .cell-hearting, .cell-far, .cell-score) { width: 4.5rem; text-align: center }
.standings .cell-section { width: 8.5rem; min-width: 7rem; }
.standings th:is(:first-child, :nth-child(n + 3):not(:last-child)) { text-align: center }
.standings .cell-crew { min-width: 11rem }
.standings .cell-remarks { width: 30% }
.standings .score small { display: block }

.place { font: 700 1.3rem var(--font-typed) }
.crew-heading { display: grid; gap: 0.15rem; overflow-wrap: anywhere }
.crew-heading .row { --gap: 0.1rem 0.5rem }
.crew-heading a { font: 700 1.15rem var(--font-heading) }
.remarks { display: grid; gap: 0.6rem; padding-block: 0.35rem }
.flagged { color: var(--ink); font: 700 0.85rem/1.4 var(--font-typed) }

.height { display: inline-grid; place-items: center; width: 2.2rem; height: 2.2rem; font: 1.3rem var(--font-typed) }
.height.lagging { border: 1.5px solid; border-radius: 50%; background: var(--hollow); color: var(--lagging); font-weight: 700 }

/* On a phone each crew gets a block of the form, with its section on the left. */
@media screen and (max-width: 60rem) {
  .standings :is(table, tbody) { display: block }
  .standings thead { position: absolute; width: 1px; height: 1px; overflow: hidden; clip-path: inset(50%) }
  .standings tbody tr {
    display: grid;
    grid-template: "place crew crew crew score" "section section near hearting far" "remarks remarks remarks remarks remarks"
      / 2.25rem 5rem 1fr 1fr minmax(3.75rem, 1fr);
    align-items: center;
    padding: 0.6rem;
    background: var(--row-background);
  }
  .standings tbody tr + tr { border-top: 1px solid var(--rule) }
  .standings tbody tr > td[class] { width: auto; height: auto; min-width: 0; padding: 0; overflow: visible; border: 0; background: none }
  .standings .cell-place { grid-area: place; align-self: start; text-align: start }
  .standings .cell-crew { grid-area: crew }
  .standings .cell-score { grid-area: score; align-self: start }
  .standings .cell-section { grid-area: section }
  .standings .cell-near { grid-area: near }
  .standings .cell-hearting { grid-area: hearting }
  .standings .cell-far { grid-area: far }
  .standings .cell-remarks { grid-area: remarks }
  .standings .cell-near::before { content: "Near" }
  .standings .cell-hearting::before { content: "Hearting" }
  .standings .cell-far::before { content: "Far" }
  .standings td::before { display: block; color: var(--muted-foreground); font-size: 0.75rem }
}
