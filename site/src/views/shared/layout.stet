// How the page is arranged. app.stet gives the name to style.css, as `data-layout`.
import browser
import ../../game

// During a call, or at a neck that warns of one, the list of promises moves up to where it's
// needed.
pub type Layout = usual | call | warning

pub live current: Layout = match game.life.stage {
  _ if game.seed is none => :usual
  :called(_) => :call
  :at_neck(bend) if game.life.promise_due_in(bend) is not none => :warning
  else => :usual
}

// style.css decides whether the window is wide enough for that.
pub fn is_list_beside_panel() -> Bool {
  if @current == :usual { return false }
  window.get_computed_style(document.document_element).get_property_value("--is-wide") == "true"
}
