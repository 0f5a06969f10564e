.preview { display: grid; grid-template-columns: 1fr 1fr; align-items: center; gap: 1rem; --section-label: 11px }
.losses { min-height: 4lh; margin: 0; font-size: 0.875rem }
