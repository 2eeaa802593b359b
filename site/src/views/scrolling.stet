// Where the panel's list scrolls by itself, this shows one of its rows. Where the whole page
// scrolls, as on a phone, it ends at the top, since it's the snow that has to be seen.
pub fn show_with_the_snow(row: Str) {
  Window.scroll_into_view(row)
  Window.scroll_into_view("top")
}
