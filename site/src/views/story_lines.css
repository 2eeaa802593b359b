ol {
  margin: 0;
  padding: 0;
  font-family: var(--font-heading);
  font-size: 1rem;
  list-style: none;
}

li {
  margin: 2px 0;
  padding-left: 0.6rem;
  border-left: 3px solid var(--side, transparent);
}

/* This reaches back to its line's colored edge. */
button {
  display: block;
  width: calc(100% + 0.6rem);
  margin-left: -0.6rem;
  padding: 0.15rem 0.3rem 0.15rem 0.6rem;
  border-radius: 0 6px 6px 0;
  outline-offset: -2px;
  font: inherit;
  text-align: start;
}

button:hover {
  background: #ffffff0f;
}

button[aria-current="true"] {
  background: #ffffff24;
}

@media (pointer: coarse) {
  button {
    padding-block: 0.5rem;
  }
}

.setback,
.true-undo {
  color: var(--side);
  font-family: var(--font-sans);
  font-size: 0.8rem;
  white-space: nowrap;
}

.true-undo {
  color: #f2c684;
  font-weight: 600;
}

.dawn {
  color: var(--quiet);
  font-style: italic;
}

.untold {
  opacity: 0.45;
}
