// Helpers that play the page and read it, as a player would.
import test_tabs { BrowserTab, css, open_tab, wait }
import ./journal { Journal, Tundra }
import ./samples { eventful_tundra }
import ./save_helpers { save_text, store_save }

pub fn open_game(tundra: Tundra = eventful_tundra) -> BrowserTab {
  tab = open_tab("/")
  store_save(tab, save_text(Journal { tundra }))
  tab
}

// Starts a new game on the eventful tundra, by way of "New game".
pub fn start_again(tab: BrowserTab) {
  tab.click("New game")
  tab.type("Tundra number", "{eventful_tundra}")
  tab.click("Start")
}

// Draws as a player does who stops to read the warning before each risk.
pub fn draw(tab: BrowserTab, times: Int) {
  for _ in 0..times {
    is_risky = tab.is_visible("Risk a draw")
    if is_risky { wait(500ms) }
    tab.click(if is_risky { "Risk a draw" } else { "Draw" })
  }
}

pub fn shown(tab: BrowserTab, selector: Str) -> Text { tab.texts(css(selector)).join(" | ") }

// The sprigs, cushions, tunnels and owls, and then each kind of find that the colony owns.
pub fn bag_counts(tab: BrowserTab) -> Text { shown(tab, ".bag b") }

pub fn tokens_drawn(tab: BrowserTab) -> Int { tab.count(css(".tray li")) }

pub fn heading(tab: BrowserTab) -> Text { shown(tab, ".turn h2") }

// Opens the first spring after so many draws, and lets no time pass once the news is there.
pub fn open_spring(draws: Int) -> BrowserTab {
  tab = open_game()
  draw(tab, draws)
  tab.click("Go home")
  tab
}

// Opens the first summer, with 33 lemmings.
pub fn open_summer() -> BrowserTab {
  tab = open_game()
  draw(tab, 11)
  end_winter(tab)
  tab
}

// Reads the question that's asked when nothing has been drawn, and says yes.
pub fn confirm(tab: BrowserTab) {
  wait(500ms)
  tab.click("Go home anyway")
}

pub fn go_home(tab: BrowserTab) {
  is_asked = tokens_drawn(tab) == 0
  tab.click("Go home")
  if is_asked { confirm(tab) }
}

// Goes home, and reads the news before going on.
pub fn end_winter(tab: BrowserTab) {
  if not tab.is_disabled("Go home") { go_home(tab) }
  wait(500ms)
  tab.click(css(".notice button"))
}

// `plan` is "breed", "dig" or "send".
pub fn pick(tab: BrowserTab, plan: Str) { tab.click(css(".plan.{plan} input")) }

pub fn begin_winter(tab: BrowserTab) { tab.click(css("button.begin")) }

// Ends the winter as it stands, follows this plan and begins the next winter.
pub fn finish_year(tab: BrowserTab, plan: Str) {
  end_winter(tab)
  pick(tab, plan)
  begin_winter(tab)
}

// Opens this year's summer of a colony that bred to 66 in its first, and has since drawn nothing
// and dug.
pub fn open_summer_after_boom(year: Int) -> BrowserTab {
  tab = open_game()
  draw(tab, 11)
  finish_year(tab, "breed")
  for _ in 2..year { finish_year(tab, "dig") }
  end_winter(tab)
  tab
}

// Plays from the first winter to the tenth, without a draw. The first summer has the given plan.
pub fn idle_to_last_winter(tab: BrowserTab, first_plan: Str) {
  for year in 1..=9 {
    finish_year(tab, if year == 1 { first_plan } else { "dig" })
  }
}

pub fn idle_through_game(tab: BrowserTab, first_plan: Str) {
  idle_to_last_winter(tab, first_plan)
  end_winter(tab)
}

// The button of the first offer or the second, which are numbered 1 and 2.
pub fn offer(number: Int) -> Text { css(".offer:nth-of-type({number})") }

pub fn notice(tab: BrowserTab) -> Text { shown(tab, ".notice strong, .notice p") }

// All the text that's marked to be read out when it changes.
pub fn read_out(tab: BrowserTab) -> List<Text> { tab.texts(css("[role=status], [aria-live]")) }

pub fn moss_gauge(tab: BrowserTab) -> Text { shown(tab, "dd.moss").cut(' ').0 }

pub fn tray_labels(tab: BrowserTab) -> List<Text> {
  List
    .filled_by(tokens_drawn(tab), i => i + 1)
    .filter_map(n => tab.attribute(css(".tray li:nth-child({n})"), "aria-label"))
}
