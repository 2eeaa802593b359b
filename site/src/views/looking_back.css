b {
  color: var(--side);
}

.controls {
  display: flex;
  gap: 5px;
  margin-top: 0.35rem;
}

button:not(.icon) {
  padding-inline: 0.6rem;
}
