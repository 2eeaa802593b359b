ul {
  display: grid;
  gap: 0.4rem;
  margin: 0;
  padding: 0;
}

li {
  display: flex;
  align-items: center;
  gap: 0.7rem;
  line-height: 1.3;
}

.tile {
  display: flex;
  flex: none;
  padding: 2px;
  border-radius: 8px;
  background: #e4eaf8;
}

b {
  text-transform: capitalize;
}
