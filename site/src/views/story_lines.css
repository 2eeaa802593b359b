ol {
  margin: 0;
  padding: 0;
  font-family: var(--font-heading);
  font-size: 1rem;
  list-style: none;
}

li {
  margin: 2px 0;
  padding-left: 0.6rem;
  border-left: 3px solid var(--side, transparent);
}

.hindrance {
  color: var(--side);
  font-family: var(--font-sans);
  font-size: 0.8rem;
  white-space: nowrap;
}

.dawn {
  color: var(--quiet);
  font-style: italic;
}

.untold {
  opacity: 0.45;
}
