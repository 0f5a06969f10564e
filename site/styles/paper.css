/* A printed form: small capitals for what came printed on it, and typewriting for what's filled in. */
.paper {
  display: grid;
  grid-template-columns: minmax(0, 1fr);
  gap: 1.25rem;
  padding: clamp(0.875rem, 3vw, 2rem);
  border: 1px solid var(--border);
  background: var(--card);
  box-shadow: 0 1px 2px #0002, 0 8px 24px #0001;
}

.paper :is(header, footer, p, h2, section) { margin: 0 }
.paper > header { display: flex; flex-wrap: wrap; align-items: end; justify-content: space-between; gap: 0.75rem }
.paper > header h1 { font-size: clamp(1.6rem, 5vw, 2.4rem); line-height: 1.1; overflow-wrap: anywhere }
.paper h2:not(.caption) { font: 700 1.2rem var(--font-heading) }
.paper hgroup { display: grid; gap: 0.3rem }
.paper > .columns { column-gap: 3rem }
.paper .empty { gap: 1rem }
.paper section { display: grid; align-content: start; gap: 0.75rem }
.paper > footer { display: flex; flex-wrap: wrap; justify-content: space-between; gap: 0.5rem 2rem; font-size: 0.85rem }

.caption, .boxes dt, .ruled th {
  color: var(--muted-foreground);
  font: 700 0.7rem/1.4 var(--font-sans);
  letter-spacing: 0.09em;
  text-transform: uppercase;
}

.boxes { display: flex; gap: 1px; margin: 0; border: 1px solid var(--rule); background: var(--rule) }
.boxes > div { flex: auto; padding: 0.4rem clamp(0.4rem, 1.5vw, 0.7rem); background: var(--card) }
.boxes dd { margin: 0; font: 700 clamp(0.8rem, 3vw, 1.15rem) var(--font-typed); overflow-wrap: anywhere }

/* Ruled lines for a table from extra/data_table. */
.ruled { margin: 0; padding: 0; border: 1px solid var(--rule); border-radius: 0 }
.ruled tr { --row-background: var(--card); break-inside: avoid }
.ruled :is(th, td) { padding: 0.3rem 0.7rem }
.ruled th { border-bottom: 3px double var(--rule); background: var(--card) }
.ruled td { border-bottom: 1px solid var(--rule); white-space: normal }
.ruled tr:last-child td { border-bottom: 0 }
.ruled :is(th, td) + :is(th, td) { border-inline-start: 1px solid var(--border) }

.score { font-family: var(--font-typed); white-space: nowrap }
.score b { font-size: 2.5rem; line-height: 1 }
.progress { font: 700 0.95rem/1.3 var(--font-typed) }
.progress.behind { color: var(--lagging) }
.signature { display: none }

@media print {
  /* The return is laid out for a wide screen, and is scaled down to fit the sheet. */
  .paper { padding: 0; border: 0; box-shadow: none; zoom: 0.68 }
  main { padding-bottom: 0 }  /* Or it could spill over, onto a blank page. */
  .ruled :is(tr, td) { box-shadow: none }
  .screen-only, .shell > header, dialog[open] { display: none }
  .signature { display: block; width: 100%; max-width: none; padding-top: 2.5rem; border-bottom: 1px solid var(--rule) }
}
