/* The screen has Stet's own notice. */
@media screen { .stale-warning { display: none } }

.stale-warning { max-width: none; padding: 0.6rem 0.9rem; border: 3px solid; font: 700 1.4rem var(--font-sans) }
