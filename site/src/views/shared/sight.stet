// Headings that scroll into sight as they arrive. A new screen comes up wherever the page has been
// scrolled to, so without them you could miss a neck's warning, a question or a verdict.
import ./layout

// The element whose id is `down_to` comes into sight too, if it fits.
pub view ArrivingHeading(eyebrow: Str, title: Str, down_to: Str?) {
  <hgroup id={heading_id} on.mount={bring_into_sight(down_to)}>
    <p class="eyebrow">{eyebrow}</p>
    <h2>{title}</h2>
  </hgroup>
}

// What came of your answer, at the door or in a call. style.css colors the headline by `outcome`.
pub view ArrivingVerdict(headline: Str, outcome: Str, children: view()) {
  <div class="reaction" id="verdict" data-verdict={outcome} role="status">
    <h2 id={heading_id} on.mount={bring_into_sight("verdict")}>{headline}</h2>
    children()
  </div>
}

const heading_id = "heading"

// Scrolls only as far as it takes. The heading goes last, so that it wins if they don't both fit.
fn bring_into_sight(down_to: Str?) {
  // The list has just moved up from the foot of the page, where you may have been reading it.
  if layout.is_list_beside_panel() { Window.scroll("html", 0, 0) }
  if down_to is some(id) { Window.scroll_into_view(id) }
  Window.scroll_into_view(heading_id)
}
