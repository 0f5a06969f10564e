.state-of-wall {
  display: grid;
  grid-template: "drawing result stamp" 1fr "drawing tallies tallies" auto / minmax(0, 22rem) 1fr auto;
  gap: 1rem 2rem;
}

.drawing { grid-area: drawing; --section-label: 8px }
.result { grid-area: result; display: grid; align-content: center; gap: 0.25rem }
.result .score { white-space: normal }
.result .score small { white-space: nowrap }
.result .score b { font-size: 4rem }
.latest-stamp { grid-area: stamp; align-self: center }
.tallies { grid-area: tallies; display: grid; grid-template-columns: repeat(3, minmax(0, 1fr)); align-self: end; gap: 0.5rem }

@media (max-width: 52rem) {
  .state-of-wall { grid-template: "drawing result" "tallies tallies" / minmax(0, 3fr) minmax(0, 2fr); gap: 1rem 0.75rem }
  .drawing { max-width: 20rem; --section-label: 11px }
  .latest-stamp { grid-area: auto / span 2; justify-items: center }
}
