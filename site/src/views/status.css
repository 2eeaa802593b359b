.status-line {
  display: grid;
  font-weight: 600;
}

.status-line::after {
  content: attr(data-room-for);
  visibility: hidden;
}

.headline,
.status-line::after {
  grid-area: 1 / 1;
}

.headline {
  color: var(--side, #f2c684);
}
