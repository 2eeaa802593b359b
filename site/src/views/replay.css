.controls {
  display: flex;
  align-items: center;
  gap: 0.7rem;
}

input {
  flex: 1;
  min-width: 0;
}
