import test_tabs { BrowserTab, css, open_tab }

// Its first winter's draws are owl, sprig, sprig, cushion, sprig, tunnel, owl, owl, sprig, sprig,
// cushion and owl.
pub const eventful_tundra = 2

pub fn open_game(tundra: Int = eventful_tundra) -> BrowserTab {
  tab = open_tab("/")
  tab.store(:local, "lemming-year", "\{\"journal\":\{\"tundra\":{tundra}}}")
  tab
}

pub fn draw(tab: BrowserTab, times: Int) {
  for _ in 0..times {
    tab.click(if tab.is_visible("Draw") { "Draw" } else { "Risk a draw" })
  }
}

pub fn shown(tab: BrowserTab, selector: Str) -> Text { tab.texts(css(selector)).join(" | ") }

// Sprigs, cushions, tunnels and owls.
pub fn bag_counts(tab: BrowserTab) -> Text { shown(tab, ".bag b") }

pub fn heading(tab: BrowserTab) -> Text { shown(tab, ".turn h2") }
