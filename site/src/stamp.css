.stamp {
  display: grid;
  gap: 0.1rem;
  width: fit-content;
  max-width: min(21rem, 98%);
  padding: 0.35rem 0.65rem;
  border: 4px double currentColor;
  border-radius: 5px;
  color: var(--stamp);
  font: 0.8rem/1.25 var(--font-typed);
  white-space: normal;
  overflow-wrap: anywhere;
  rotate: -1.8deg;
}

strong { font: 800 0.8rem/1.3 var(--font-sans); letter-spacing: 0.1em; text-transform: uppercase }
p { margin: 0; font-weight: 700 }
small { color: inherit; font-size: 0.72rem }
