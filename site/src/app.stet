import ./views/field { Field }

view Page() {
  <main class="dark"><Field/></main>
}
