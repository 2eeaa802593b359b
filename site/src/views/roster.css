header {
  display: flex;
  align-items: baseline;
  gap: 0.5rem;
  margin-bottom: 0.35rem;
}

h2 {
  color: var(--side);
}

header p {
  color: var(--quiet);
  font-size: 0.85rem;
}

header .score {
  margin-left: auto;
  color: var(--foreground);
}

.animals {
  display: grid;
  grid-template-columns: repeat(5, minmax(0, 1fr));
  gap: 7px;
}

button {
  display: grid;
  grid-template-columns: 100%;
  justify-items: center;
  gap: 0;
  padding: 5px 2px 4px;
  border-radius: var(--radius);
  background: #d3dcf0;
  color: #1b2542;
  font-size: 0.75rem;
  line-height: 1.25;
  transition: background 0.3s, box-shadow 0.2s;
}

small {
  color: inherit;
  font-size: inherit;
}

.ready {
  background: #fff6e6;
}

.home {
  background: var(--side-light);
  box-shadow: inset 0 -4px 0 var(--side-deep);
}

.caught {
  background: #ffffff0f;
  color: var(--quiet);
}

.caught :global(svg) {
  opacity: 0.45;
}

button:hover,
button[aria-pressed="true"] {
  box-shadow: 0 0 0 3px var(--side);
}
