// A new screen takes the old one's place in the panel, wherever the page has been scrolled to.

// Scrolls only as far as it takes to show what's between the elements "heading" and `down_to`. If
// that doesn't all fit, or there's no `down_to`, the heading is enough.
pub fn show_heading(down_to: Str) {
  Window.scroll_into_view(down_to)
  Window.scroll_into_view("heading")
}
