import ../../draw/pen { Area, sheet_height, sheet_width }

// Puts a control over part of a picture, so that the browser does the pointing and the focusing.
pub view Overlay(area: Area, children: view()) {
  <div
    class="overlay"
    style.left="{100.0 * area.x / sheet_width}%"
    style.top="{100.0 * area.y / sheet_height}%"
    style.width="{100.0 * area.width / sheet_width}%"
    style.height="{100.0 * area.height / sheet_height}%"
  >
    children()
  </div>
}
