import test_tabs { BrowserTab, css, open_tab, wait }
import ../helpers {
  bag_counts, begin_winter, confirm, draw, end_winter, finish_year, heading, moss_gauge, notice,
  offer, open_game, open_spring, pick, shown, tokens_drawn, tray_labels,
}
import ../save_helpers { open_save }

with test_tabs

fn open_offers(tab: BrowserTab) -> Int { [1, 2].count(number => tab.is_enabled(offer(number))) }

test "the offers, what they do and the price show from the winter's start" {
  tab = open_game()
  expect shown(tab, ".offers p") == "With 3 moss, you can buy a find for later winters."
  expect shown(tab, ".offer strong") == "Root | Snowdrift"
  expect shown(tab, ".offer small")
    == "1 moss, and 1 more per tunnel drawn | 1 moss, and puts an owl back in the bag"
}

test "a find costs young now, and is in next winter's bag" {
  (number, name, average) = each((1, "root", "7.8"), (2, "snowdrift", "7.8"))
  tab = open_game()
  draw(tab, 3)
  for key in ["4", "5"] { tab.press(key) }
  expect moss_gauge(tab) == "2" and open_offers(tab) == 0
  draw(tab, 1)
  expect moss_gauge(tab) == "4"
    and open_offers(tab) == 2
    and shown(tab, ".turn .colony") == "18 (+0)"
  expect shown(tab, ".offers p") == "Buy one for 3 moss. Going home then gives 9."

  tab.click(offer(number))
  for _ in 0..2 {
    expect moss_gauge(tab) == "1"
      and shown(tab, ".turn .colony") == "9 (−9)"
      and open_offers(tab) == 0
    expect tab.is_visible("14 tokens") and bag_counts(tab) == "8 | 2 | 1 | 3"
    expect shown(tab, ".offers p") == "A {name} joins next winter's bag."
    tab.reload()
  }

  draw(tab, 7)
  expect tray_labels(tab)[4..].join(", ")
    == "Moss sprig, Used tunnel, Canceled owl, Owl, Moss sprig, Moss sprig, Moss cushion"
  for key in ["4", "5"] { tab.press(key) }
  expect moss_gauge(tab) == "6" and open_offers(tab) == 0
  end_winter(tab)
  pick(tab, "dig")
  expect shown(tab, ".prospects")
    == "With no risks taken, winter 2 averages {average} moss: 24 lemmings become about 39."
  begin_winter(tab)
  expect tab.is_visible("21 tokens") and bag_counts(tab) == "10 | 3 | 2 | 5 | 1"
  expect shown(tab, ".bag .{name} b") == "1"
  expect shown(tab, ".offers p") == "With 5 moss, you can buy a find for later winters."
}

test "a purchase starts a warning's half second over, and its find outlasts a disaster" {
  (key, name) = each(("4", "root"), ("5", "snowdrift"))
  tab = open_game()
  draw(tab, 8)
  wait(1s)
  tab.press(key)
  expect moss_gauge(tab) == "2" and shown(tab, ".notice strong").starts_with("1 in 10 ")
  wait(450ms)
  for pressed in ["d", "4", "5"] { tab.press(pressed) }
  expect tokens_drawn(tab) == 8
  wait(50ms)
  tab.press("d")
  expect tokens_drawn(tab) == 9
  draw(tab, 3)
  expect tab.is_visible("Disaster! The third owl strikes")
    and shown(tab, ".turn .colony") == "6 (−12)"
  finish_year(tab, "dig")
  expect shown(tab, ".bag .{name} b") == "1"
}

test "buying doesn't wait for a new warning" {
  tab = open_game()
  draw(tab, 8)
  expect tab.is_disabled("Risk a draw")
  tab.click(offer(1))
  expect moss_gauge(tab) == "2"
}

test "a purchase stops a run of safe draws, and one that's refused doesn't" {
  tab = open_game()
  for key in ["s", "4"] { tab.press(key) }
  wait(700ms)
  expect tokens_drawn(tab) == 4
  tab.press("4")
  wait(5s)
  expect tokens_drawn(tab) == 4 and moss_gauge(tab) == "1"
}

test "nothing can be bought in summer, or behind a dialog" {
  tab = open_game()
  draw(tab, 11)
  for _ in 0..2 {
    tab.click("How to play")
    for key in ["4", "escape", "h"] { tab.press(key) }
  }

  expect heading(tab) == "Spring 1" and moss_gauge(tab) == "9"
  end_winter(tab)
  for key in ["4", "5"] { tab.press(key) }
  expect heading(tab) == "Summer 1" and shown(tab, ".masthead dd") == "1 of 10 | 33 | 0 | 33"
  for key in ["2", "4", "5", "n"] { tab.press(key) }
  expect heading(tab) == "Winter 2" and bag_counts(tab) == "10 | 3 | 2 | 5"
}

test "two tabs buy one find between them" {
  first = open_game()
  draw(first, 11)
  if each(false, true) { first.click("Go home") }
  second = open_tab("/")
  first.press("4")
  second.press("5")
  expect moss_gauge(first) == "6" and shown(second, ".bought strong") == "Root"
}

test "a game that was saved before there were finds can buy one" {
  tab = open_save(
    `{"journal":{"tundra":2,"moves":["draw","draw","draw","draw"]},"earlier_best":700}`
  )
  expect tab.is_visible("14 tokens") and moss_gauge(tab) == "4" and shown(tab, ".best") == "700"
  expect tab.count(css(".alert")) == 0 and open_offers(tab) == 2
  tab.click(offer(each(1, 2)))
  expect moss_gauge(tab) == "1" and shown(tab, ".best") == "700"
}

test "a tundra makes the same nine offers whatever is chosen, and none in year 10" {
  set_time_limit(120s)
  (keys, plan) = each(("h", "breed"), ("5", "dig"))
  tab = open_game()
  var seen = List<Text>()
  for _ in 1..=9 {
    seen.push(tab.texts(css(".offer strong")).map(name => name.first_bytes(1)).join(""))
    if keys == "5" { tab.press("s") }
    wait(10s)
    tab.press(keys)
    if keys == "h" { confirm(tab) }
    finish_year(tab, plan)
  }

  expect seen.join(" ") == "RS CL CS LS RL CR RS CL CS"
  tab.press("s")
  wait(10s)
  before = moss_gauge(tab)
  for key in ["4", "5"] { tab.press(key) }
  expect heading(tab) == "Winter 10"
    and tab.count(css(".offers")) == 0
    and moss_gauge(tab) == before
  for key in ["h", "4", "5"] { tab.press(key) }
  expect heading(tab) == "Spring 10"
    and tab.count(css(".offers")) == 0
    and moss_gauge(tab) == before
}

test "a find can still be bought in spring, and all that shows the colony follows" {
  tab = open_spring(11)
  expect open_offers(tab) == 2 and tab.count(css(".offers.open")) == 1
  expect shown(tab, ".offers p") == "Buy one for 3 moss. The colony would then be 24."
  expect shown(tab, ".masthead dd") == "1 of 10 | 33 | 0 | 33"
  expect tab.count(css(".nest")) == 3 and tab.count(css(".nest ellipse")) == 3 * 9

  wait(1s)
  tab.double_click("Buy a root 1 moss, and 1 more per tunnel drawn")
  tab.press("5")
  for _ in 0..2 {
    expect heading(tab) == "Spring 1" and shown(tab, ".masthead dd") == "1 of 10 | 24 | 0 | 24"
    expect shown(tab, ".turn dd") == "2 of 3 | 0 | 6 (4 to break even) | 24 (+6)"
    expect notice(tab) == "The colony grows from 18 to 24 | 6 adults and 18 young see the spring."
    expect open_offers(tab) == 0 and shown(tab, ".offers p") == "A root joins next winter's bag."
    expect tab.count(css(".nest")) == 3 and tab.count(css(".nest ellipse")) == 3 * 6
    expect tab.name_of(css(".chart .lemmings")) == "Lemmings in each winter: 18 to 24"
    tab.reload()
  }

  finish_year(tab, "dig")
  expect shown(tab, ".turn header p").starts_with("24 lemmings") and tab.is_visible("21 tokens")
  expect bag_counts(tab) == "10 | 3 | 2 | 5 | 1" and shown(tab, ".bag .root b") == "1"
  expect shown(tab, ".offers p") == "With 5 moss, you can buy a find for later winters."
  draw(tab, 4)
  expect tray_labels(tab) == ["Moss sprig", "Owl", "Tunnel", "Moss cushion"]
}

test "buying doesn't wait for the news, and starts its half second over" {
  tab = open_spring(4)
  wait(300ms)
  tab.press("5")
  expect shown(tab, ".bought strong") == "Snowdrift"
  expect shown(tab, ".notice strong") == "The colony falls from 18 to 9"
  wait(450ms)
  tab.click("On to summer")
  expect heading(tab) == "Spring 1" and tab.is_disabled("On to summer")
  wait(50ms)
  tab.click("On to summer")
  expect heading(tab) == "Summer 1"
}

test "a purchase that's refused in spring doesn't make the news's wait longer" {
  tab = open_spring(3)
  wait(300ms)
  tab.press("4")
  expect open_offers(tab) == 0 and tab.is_visible("You bought no find this winter.")
  expect moss_gauge(tab) == "2" and shown(tab, ".turn .colony") == "12 (−6)"
  wait(200ms)
  tab.click("On to summer")
  expect heading(tab) == "Summer 1"
}

test "a player who bought in winter can't buy again in spring" {
  tab = open_game()
  draw(tab, 4)
  tab.press("4")
  draw(tab, 7)
  for key in ["h", "4", "5"] { tab.press(key) }
  expect heading(tab) == "Spring 1" and open_offers(tab) == 0
  expect moss_gauge(tab) == "6" and shown(tab, ".turn .colony") == "24 (+6)"
  expect shown(tab, ".bought strong") == "Root"
}

test "moss that was lost in a disaster buys nothing" {
  tab = open_game()
  draw(tab, 12)
  for key in ["4", "5"] { tab.press(key) }
  expect open_offers(tab) == 0 and shown(tab, ".offers p") == "Lost moss can't buy a find."
  expect moss_gauge(tab) == "9" and shown(tab, ".turn .colony") == "6 (−12)"
}

test "a spring that was saved before the offers stayed open can buy a find" {
  tab = open_save(
    `{"journal":{"tundra":2,"moves":["draw","draw","draw","draw","go_home"]},"earlier_best":700}`
  )
  expect heading(tab) == "Spring 1" and shown(tab, ".masthead dd") == "1 of 10 | 18 | 0 | 18 | 700"
  expect tab.count(css(".alert")) == 0 and open_offers(tab) == 2
  tab.click(offer(each(1, 2)))
  expect shown(tab, ".masthead dd") == "1 of 10 | 9 | 0 | 9 | 700"
}
