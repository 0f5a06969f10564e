.tally {
  display: flex;
  flex-direction: column;
  gap: 0.2rem;
  padding: clamp(0.35rem, 1.5vw, 0.75rem);
  border: 1px solid var(--rule);
  text-align: center;
}

.tally.behind { background: color-mix(in srgb, var(--hollow) 55%, var(--card)) }
.tally.behind .figure { color: var(--lagging) }
h2 { margin: 0 }
.figure { font: 700 2.2rem/1.1 var(--font-typed) }
small { overflow: hidden; text-overflow: ellipsis; white-space: nowrap }

/* It's big enough to press with a glove on. */
button { position: relative; height: auto; min-height: 3.5rem; margin-top: 0.4rem; padding: 0.4rem 0.1rem; font-size: 0.95rem; white-space: normal }
.whole-course { grid-column: 1 / -1; margin-top: 0 }

/* The spinner goes in a corner, so that the words stay where they are. */
button::before { position: absolute; inset: 0.25rem 0.25rem auto auto }
