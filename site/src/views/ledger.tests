import test_tabs { BrowserTab, css }
import ../helpers { draw, idle_through_game, open_game, open_spring, shown }

with test_tabs

// Buys a find, meets a disaster and then idles to the end.
fn open_ledger() -> BrowserTab {
  tab = open_game()
  draw(tab, 8)
  tab.press("4")
  draw(tab, 4)
  idle_through_game(tab, "dig")
  tab
}

test "the table has each year's find, and where its moss went" {
  tab = open_ledger()
  expect shown(tab, "th")
    == "Year | Autumn | Owls | Moss | Spent | Lost | Fed | Spring | Find | Then"
  expect shown(tab, "tbody tr:nth-child(1) td")
    == "1 | 18 | 4 | 9 | 3 | 6 lost | 0 | 6 | Root | Dug"
  expect shown(tab, "tbody tr:nth-child(2) td") == "2 | 6 | 5 | 0 | 0 | 0 | 0 | 2 | None | Dug"
}

test "no figure of the table crowds another or is off the screen, on a phone or a tablet" {
  set_time_limit(120s)
  tab = open_ledger()
  for width in [320, 375, 768, 769] {
    tab.resize(width, 667)
    cells =
      List.filled_by(10, i => tab.bounding_box(css("tbody tr:first-child td:nth-child({i + 1})")))
    for at, cell in cells {
      expect cell.x >= 0.0 and cell.x + cell.width <= F64(width) - 20.0 and cell.height < 45.0
      expect not tab.overflows_horizontally(css("tbody tr:first-child td:nth-child({at + 1})"))

      // A card's cells have no padding, so they need a gap.
      if width <= 768 {
        expect cells.all(
          other => other.y != cell.y or other.x <= cell.x or other.x >= cell.x + cell.width + 7.0
        )
      }
    }
  }
}

test "the table and the chart have a purchase that was made in spring" {
  tab = open_spring(11)
  tab.press("4")
  idle_through_game(tab, "dig")
  expect shown(tab, "tbody tr:nth-child(1) td") == "1 | 18 | 4 | 9 | 3 | 0 | 6 | 24 | Root | Dug"
  expect shown(tab, ".chart [data-year='1'] .count") == "24"
}
