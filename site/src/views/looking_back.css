.looking-back {
  font-size: 0.85rem;
}

b {
  color: var(--side);
}

.controls {
  display: flex;
  flex-wrap: wrap;
  gap: 4px;
  margin-top: 0.35rem;
}

.controls :global(button:not(.icon)) {
  padding-inline: 0.45rem;
  font-size: inherit;
}
