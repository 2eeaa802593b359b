h2 {
  color: var(--side);
}

ol {
  margin: 0;
  padding: 0;
  list-style: none;
}

button {
  display: grid;
  grid-template-columns: 1.5rem 1fr auto;
  align-items: center;
  gap: 0 0.6rem;
  width: 100%;
  padding: 0.4rem 0.5rem;
  border-radius: var(--radius);
  outline-offset: -2px;
  text-align: start;
}

.previewed {
  background: #ffffff17;
}

.marker {
  border-radius: 50%;
  background: var(--side-deep);
  color: white;
  font-size: 0.8rem;
  font-weight: bold;
  line-height: 1.5rem;
  text-align: center;
}

.dead-end .marker {
  background: #eef1f9;
  color: #555f78;
}

.outlook,
.dead-end .route {
  color: var(--quiet);
}

.hinted,
.setback {
  grid-column: 2 / -1;
  color: var(--side);
}

.hinted {
  color: #f2c684;
}
