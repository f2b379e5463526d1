// Opens the page partway through a life.
import json
import test_tabs { BrowserTab, css, open_blank_tab }
import ./life { Move }

pub fn open_after(moves: [Move], seed: Int = 1) -> BrowserTab {
  tab = open_blank_tab()
  tab.set_frame_rate(10)
  tab.visit("/")
  tab.store(:local, "life", `{"seed":` + "{seed}" + `,"moves":` + json.encode(moves.list()) + "}")
  tab
}

pub fn choose(tab: BrowserTab, habit: Str) { tab.click(css("[data-habit={habit}]")) }

pub fn text_of(tab: BrowserTab, selector: Str) -> Text { tab.texts(css(selector)).join(" | ") }
