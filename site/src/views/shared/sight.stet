// A new screen takes the old one's place in the panel, wherever the page has been scrolled to.

// Scrolls only as far as it takes to show what's between the elements "heading" and `down_to`. If
// that doesn't all fit, the heading wins.
pub fn show_heading(down_to: Str = "heading") {
  Window.scroll_into_view(down_to)
  Window.scroll_into_view("heading")
}

// In a wide window, style.css moves the list of promises up from the foot of the page, where you
// may have been reading it.
pub fn show_card_and_heading(down_to: Str) {
  if Window.matches_media("(min-width: 66rem)") { Window.scroll("html", 0, 0) }
  show_heading(down_to: down_to)
}
