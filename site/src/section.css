svg { display: block; width: 100%; height: auto; print-color-adjust: exact }
path { fill: none; stroke: var(--foreground); stroke-width: 0.7; stroke-linejoin: round }
text { fill: var(--muted-foreground); font: var(--section-label, 14px) var(--font-typed); text-anchor: middle }

.frame { stroke: var(--muted-foreground); stroke-dasharray: 1 3; stroke-linecap: round }
.ground { stroke-width: 2 }
.string { stroke-width: 1; stroke-dasharray: 5 2 }
.string.cut { stroke: var(--stamp); stroke-width: 1.5 }

.block { transition: fill 0.4s }
.is-counted, .cope { fill: var(--stone); stroke: light-dark(var(--foreground), var(--card)) }
.is-uncounted { fill: var(--loose-stone) }
.is-missing { fill: none; stroke: var(--amber); stroke-width: 1.1; stroke-dasharray: 3 1.5 }
.is-condemned { fill: color-mix(in srgb, var(--stamp) 22%, var(--card)); stroke: var(--stamp) }
.correcting .is-condemned { fill: color-mix(in srgb, var(--ink) 22%, var(--card)); stroke: var(--ink) }

.key { display: flex; flex-wrap: wrap; gap: 0.25rem 1rem; margin: 0; padding: 0; list-style: none }
.key li { display: flex; align-items: center; gap: 0.4rem; margin: 0 }
.key svg { width: 1.25rem }
