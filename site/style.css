@import "stet/look";

@palette { color: #f2c684; gray: cool }

:root {
  --font-heading: "Iowan Old Style", "Palatino Linotype", Palatino, Georgia, "Liberation Serif", serif;
  --radius: 10px;
}

main {
  min-height: 100dvh;
  background: #111a30 radial-gradient(120% 90% at 30% 0%, #22325a, #111a30 70%) no-repeat;
  display: grid;
  grid-template-columns: minmax(0, calc((100dvh - 2rem) * 1000 / 880));
  justify-content: center;
  padding: 1rem;
}
