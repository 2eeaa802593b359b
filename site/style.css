@import "stet/look";

@palette { color: #f2c684; gray: cool }

:root {
  --font-heading: "Iowan Old Style", "Palatino Linotype", Palatino, Georgia, "Liberation Serif", serif;
  --radius: 10px;
  --quiet: #aab6d6;
  background: #111a30;
  scrollbar-color: #46557f transparent;
}

.russet {
  --side: #ffa877;
  --side-light: #ffd3b8;
  --side-deep: #c84816;
}

.silver {
  --side: #8fc4ff;
  --side-light: #bcdcff;
  --side-deep: #1c68b2;
}

/* The field is as large as the window's height allows, and the panel stands beside it. */
main {
  display: grid;
  grid-template:
    "stage masthead" auto
    "stage panel" minmax(0, 1fr)
    / minmax(0, calc((100dvh - 2rem) * 1000 / 880)) 23rem;
  justify-content: center;
  gap: 0.7rem 1.5rem;
  height: 100dvh;
  padding: 1rem;
  background: #111a30 radial-gradient(120% 90% at 30% 0%, #22325a, #111a30 70%) no-repeat;
}

.masthead {
  grid-area: masthead;
  scroll-margin-top: 1rem;
}

h1,
h2,
p {
  margin: 0;
}

h1 {
  font-size: 1.8rem;
  font-style: italic;
  font-weight: normal;
}

.stage {
  position: relative;
  grid-area: stage;
  align-self: start;
  container-type: inline-size;
}

aside {
  display: flex;
  flex-direction: column;
  grid-area: panel;
  gap: 0.7rem;
  outline: none;
}

h2 {
  font-family: var(--font-heading);
  font-size: 1.2rem;
}

.details p {
  margin: 0.15rem 0 0.5rem;
  color: var(--quiet);
}

.details {
  flex: 1;
  min-height: 0;
  padding: 0.8rem;
  overflow-y: auto;
  border-radius: 14px;
  background: #ffffff0b;
  font-size: 0.88rem;
}

aside > footer {
  --gap: 0.1rem;
}

.field-number {
  margin-right: auto;
  color: var(--quiet);
  font-size: 0.85rem;
}

dialog {
  background: #1b2646;
}

dialog h2 {
  margin-bottom: 0.6rem;
  font-size: 1.6rem;
}

/* The look's gray controls would clash with the night sky. */
dialog button:not(.primary),
dialog input[inputmode],
.controls button,
.second-thoughts button {
  background: #2d3b66;
}

.portrait {
  width: 3.1rem;
  height: 2.2rem;
}

/* A low window scrolls, while the field stays in view. */
@media (max-height: 620px) {
  :root {
    scroll-padding-top: 4rem;
  }

  main {
    height: auto;
    min-height: 100dvh;
  }

  .stage {
    position: sticky;
    top: 1rem;
  }
}

@media (max-width: 700px), (max-aspect-ratio: 1 / 1) {
  /* This leaves room for "Take back" and "Hint", along the bottom of the window. */
  :root {
    scroll-padding-bottom: 4rem;
  }

  main {
    grid-template: "masthead" auto "stage" auto "panel" 1fr / minmax(0, 1fr);
    height: auto;
    min-height: 100dvh;
    padding: 0.75rem 0.75rem 4.25rem;
  }

  .stage {
    position: relative;
    top: 0;
    margin-inline: -0.5rem;
  }

  /* A dialog stays clear of them too, or a second tap on its button could take an undo back. */
  dialog {
    bottom: 4rem;
    max-height: calc(100% - 5rem);
  }
}
