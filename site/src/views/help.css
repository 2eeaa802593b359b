.help {
  width: min(52rem, 100vw - 1.5rem);
  max-width: none;
}

h2 {
  outline: none;
}

h3 {
  margin: 1rem 0 0;
  color: #f2c684;
  font-size: 1rem;
}

p {
  margin: 0.4rem 0 0.6rem;
}

.chapters {
  display: grid;
  grid-template-columns: repeat(auto-fit, minmax(min(18rem, 100%), 1fr));
  gap: 0 2.2rem;
  margin-bottom: 0.6rem;
}
