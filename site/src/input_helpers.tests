// Helpers for a player's hands and eyes: pressing twice, holding on, tabbing and looking away.
import test_tabs { BrowserTab, wait }

pub type Input = mouse | finger | key(Text)

pub fn press_twice(tab: BrowserTab, button: Str, input: Input) {
  match input {
    :mouse => tab.double_click(button)
    :finger => for _ in 0..2 { tab.tap(button) }
    :key(name) => {
      tab.focus(button)
      for _ in 0..2 { tab.press(name) }
    }
  }
}

pub fn hold(tab: BrowserTab, button: Str, input: Input) {
  match input {
    :mouse => {
      tab.hover(button)
      tab.pointer_down()
    }
    :finger => tab.finger_down(button, 20.0, 20.0)
    :key(name) => {
      tab.focus(button)
      tab.key_down(name)
    }
  }
}

pub fn let_go(tab: BrowserTab, input: Input) {
  match input {
    :mouse => tab.pointer_up()
    :finger => tab.finger_up()
    :key(name) => tab.key_up(name)
  }
}

// A summer's Tab order is the longest, with this many stops.
pub const tab_stops = 7

pub fn tab_to(tab: BrowserTab, stop: Int) {
  tab.focus("How to play")
  for _ in 0..stop { tab.press("tab") }
}

pub type Cover = nothing | other_tab | dialog(Text)

pub fn look_away(tab: BrowserTab, cover: Cover) {
  match cover {
    :nothing => {}
    :other_tab => {
      tab.hide()
      wait(2s)
      tab.show()
    }
    :dialog(opener) => {
      tab.click(opener)
      wait(2s)
      tab.press("escape")
    }
  }
}

pub fn look_away_in_every_way(tab: BrowserTab) {
  for cover in [Cover.other_tab, :dialog("How to play"), :dialog("New game")] {
    look_away(tab, cover)
  }
}
