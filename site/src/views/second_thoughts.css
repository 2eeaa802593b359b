.second-thoughts {
  display: grid;
  grid-template-columns: 1fr 1fr;
  gap: 7px;
}
