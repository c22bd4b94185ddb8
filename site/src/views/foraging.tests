import test_tabs { BrowserTab, css, wait }
import ../helpers {
  bag_counts, begin_winter, draw, end_winter, finish_year, heading, moss_gauge, notice, open_game,
  pick, read_out, shown, tokens_drawn, tray_labels,
}

with test_tabs

test "the bag, the gauges and the warning follow each draw" {
  tab = open_game()
  expect shown(tab, ".turn header p") == "18 lemmings in 3 nests. Each moss feeds 3 young."
  expect bag_counts(tab) == "10 | 3 | 1 | 4"

  draw(tab, 6)
  expect bag_counts(tab) == "7 | 2 | 0 | 3" and tab.is_visible("12 tokens")
  expect tab.count(css(".bag .owl [style*='25%']")) == 1
  expect shown(tab, ".turn dd") == "1 of 3 | 1 | 5 (4 to break even) | 21 (+3)"
  expect notice(tab)
    == "The next draw is safe | 1 owl out, 1 unused tunnel. You can survive 2 more owls."

  draw(tab, 1)
  expect notice(tab)
    == "The next draw is safe | 1 owl out, 0 unused tunnels. You can survive 1 more owl."

  draw(tab, 1)
  expect shown(tab, ".notice strong") == "1 in 10 chance of disaster (10%)"
  expect shown(tab, ".notice p")
    == "2 owls out, 0 unused tunnels. One more owl leaves you with 6 lemmings."
  expect tab.is_visible("Risk a draw") and tab.count(css(".perch svg")) == 2
}

test "the tray crosses out a tunnel and the owl that came after it" {
  tab = open_game()
  draw(tab, 8)
  labels =
    [1, 4, 6, 7, 8].filter_map(n => tab.attribute(css(".tray li:nth-child({n})"), "aria-label"))
  expect labels == ["Owl", "Moss cushion", "Used tunnel", "Canceled owl", "Owl"]
}

test "each draw's token and the moss that's held are read out, and so is the warning" {
  tab = open_game()
  for said in [
    "Draw 1: Owl. You hold 0 moss.",
    "Draw 2: Moss sprig. You hold 1 moss.",
    "Draw 3: Moss sprig. You hold 2 moss.",
  ] {
    draw(tab, 1)
    expect read_out(tab).has(said)
    expect read_out(tab).any(text => text.starts_with("The next draw is safe"))
  }
}

test "each draw of a run is read out, and a disaster's says what was lost" {
  tab = open_game()
  tab.press("s")
  for number in 1..=8 {
    expect shown(tab, ".tray [role=status]").starts_with("Draw {number}: ")
    wait(220ms)
  }

  draw(tab, 4)
  expect read_out(tab).has("Draw 12: Owl. You hold 0 moss, and have lost 9.")
}

test "going home keeps the young" {
  tab = open_game()
  draw(tab, 11)
  tab.double_click("Go home")
  expect heading(tab) == "Spring 1"
  expect notice(tab) == "The colony grows from 18 to 33 | 6 adults and 27 young see the spring."
}

test "the third owl loses the young, and ends the foraging" {
  tab = open_game()
  draw(tab, 12)
  expect notice(tab)
    == "Disaster! The third owl strikes | The young are lost, and the colony falls from 18 to 6."
  expect shown(tab, ".turn .colony") == "6 (−12)"
  expect tab.is_disabled("Draw") and tab.is_disabled("Go home")
}

test "a key that's struck twice on Go home doesn't skip the news" {
  key = each("enter", "space")
  tab = open_game()
  draw(tab, 11)
  tab.press_in("Go home", key)
  wait(100ms)
  tab.press(key)
  wait(5s)
  expect heading(tab) == "Spring 1" and tab.is_visible("The colony grows from 18 to 33")
  tab.press(key)
  expect heading(tab) == "Summer 1"
}

test "the news of a disaster stays for half a second" {
  tab = open_game()
  draw(tab, 12)
  wait(450ms)
  tab.press("n")
  expect tab.is_visible("Disaster! The third owl strikes")
  expect tab.is_disabled("On to summer") and tab.is_focused("On to summer")
  wait(50ms)
  expect tab.is_enabled("On to summer")
  tab.press("n")
  expect heading(tab) == "Summer 1"
  expect tab.is_visible("You have 6 lemmings, and 5 owls are on their way.")
}

test "the player is told when there's nothing left to draw for" {
  tab = open_game(tundra: 15)
  draw(tab, 16)
  expect not notice(tab).contains("no moss left")
  draw(tab, 1)
  expect notice(tab).contains("no moss left")
}

test "once the bag is empty, the player can only go home" {
  tab = open_game()
  for _ in 0..2 { finish_year(tab, "dig") }
  draw(tab, 20)
  expect tab.is_visible("0 tokens") and moss_gauge(tab) == "16"
  expect shown(tab, ".turn .colony") == "18 (+16)"
  expect notice(tab)
    == "All clear | 1 owl out, 0 unused tunnels. Too few owls are left for a disaster. "
      + "There's no moss left, so go home."
  expect tab.is_disabled("Draw") and tab.is_disabled("Draw while it's safe")
  expect tab.is_enabled("Go home")
  tab.press("d")
  expect heading(tab) == "Winter 3" and tokens_drawn(tab) == 20
}

test "a run of safe draws stops just before the first risky one" {
  tab = open_game()
  for _ in 0..2 { tab.click("Draw while it's safe") }
  expect tab.is_disabled("Draw")
  wait(10s)
  expect tab.count(css(".tray li")) == 8
  expect tab.is_disabled("Draw while it's safe") and not tab.is_disabled("Risk a draw")
}

test "going home stops a run, so that it doesn't go on into the next winter" {
  tab = open_game()
  tab.click("Draw while it's safe")
  wait(500ms)
  finish_year(tab, "dig")
  wait(10s)
  expect heading(tab) == "Winter 2" and tab.is_visible("20 tokens")
}

// Opens the second winter, having bought a find after the first one's safe draws and sent away all
// but 18 lemmings.
fn open_winter_with_find(tundra: Int, find: Str, leavers: Int) -> BrowserTab {
  tab = open_game(tundra: tundra)
  tab.press("s")
  wait(5s)
  tab.click(css(".offer", showing: "Buy a {find}"))
  end_winter(tab)
  pick(tab, "send")
  tab.type("Lemmings to send away", "{leavers}")
  begin_winter(tab)
  expect shown(tab, ".turn header p").starts_with("18 lemmings")
    and bag_counts(tab) == "10 | 3 | 1 | 5 | 1"
  tab
}

test "the tray shows what a snowdrift gave, and which owl went back" {
  tab = open_winter_with_find(435, "snowdrift", 3)
  draw(tab, 2)
  expect notice(tab).starts_with("3 in 18 ")
  draw(tab, 1)
  expect tray_labels(tab) == ["Owl", "Returned owl", "Snowdrift, 1 moss"]
  expect tab.is_visible(css("li.returned:nth-child(2) b"))
    and shown(tab, ".tray li:last-child b") == "+1"
  expect bag_counts(tab) == "10 | 3 | 1 | 4 | 0" and tab.is_visible("18 tokens")
  expect shown(tab, ".turn dd").starts_with("1 of 3 | 0 | 1 ") and tab.count(css(".landed")) == 1
  expect tab.is_visible("The next draw is safe")
  draw(tab, 1)
  expect notice(tab).starts_with("3 in 17 ")
}

test "no owl goes back when the only one was canceled" {
  tab = open_winter_with_find(5364, "snowdrift", 15)
  draw(tab, 3)
  expect tray_labels(tab) == ["Used tunnel", "Canceled owl", "Snowdrift, 1 moss"]
  expect bag_counts(tab) == "10 | 3 | 0 | 4 | 0" and tab.is_visible("17 tokens")
  expect notice(tab).ends_with("You can survive 2 more owls.")
}

test "the gauge shows the stored moss, and a disaster's news says that it was saved" {
  tab = open_winter_with_find(4050, "larder", 6)
  expect shown(tab, ".stored") == "(0 stored)"
  draw(tab, 4)
  expect shown(tab, ".stored, .turn .moss") == "(1 stored) | 2 (4 to break even)"
  expect notice(tab).ends_with("One more owl leaves you with 9 lemmings.")
  draw(tab, 1)
  expect shown(tab, ".notice p")
    == "1 stored moss saves 3 young, and the colony falls from 18 to 9."
}

test "a purchase in spring takes unstored moss first, and the gauges follow" {
  tab = open_winter_with_find(342, "larder", 12)
  draw(tab, 16)
  tab.click("Go home")
  gauges = ".stored, .turn .moss, .turn .colony"
  expect shown(tab, gauges) == "(15 stored) | 16 (4 to break even) | 54 (+36)"
  expect shown(tab, ".offers p") == "Buy one for 5 moss. The colony would then be 39."
  tab.press("4")
  expect shown(tab, gauges) == "(11 stored) | 11 (4 to break even) | 39 (+21)"
}

test "stored moss can buy a find after a disaster, and the news follows" {
  tab = open_winter_with_find(3003, "larder", 12)
  draw(tab, 12)
  gauges = ".stored, .turn .moss, .turn .colony"
  expect shown(tab, gauges) == "(7 stored) | 10 (4 to break even) | 27 (+9)"
  expect shown(tab, ".offers p") == "Buy one for 5 moss. The colony would then be 12."
  tab.press("5")
  expect shown(tab, gauges) == "(2 stored) | 5 (4 to break even) | 12 (−6)"
  expect shown(tab, ".notice p")
    == "2 stored moss saves 6 young, and the colony falls from 18 to 12."
}
