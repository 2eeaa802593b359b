.second-thoughts {
  display: grid;
  grid-template-columns: 1fr 1fr;
  gap: 7px;
}

/* Wherever the page scrolls, the buttons stay in view. */
@media (max-height: 620px) {
  .second-thoughts {
    position: sticky;
    top: 0;
    z-index: 1;
    margin-block: -0.35rem;
    padding-block: 0.35rem;
    background: #111a30;
  }
}

@media (max-width: 700px), (max-aspect-ratio: 1 / 1) {
  .second-thoughts {
    position: fixed;
    inset: auto 0 0;
    z-index: 1;
    margin: 0;
    padding: 0.4rem 0.75rem;
    border-top: 1px solid #ffffff1f;
    background: #111a30;
  }
}
