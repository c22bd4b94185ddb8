// Whole games, played through the page. A scorekeeper follows along from the tokens in the tray,
// with sums of its own that share no code with the rules, and checks what the page says.
import test_tabs { BrowserTab, css, wait }
import ./helpers {
  bag_counts, begin_winter, draw, end_winter, idle_through_game, open_game, pick, shown,
}

with test_tabs

const token_names: List<Text> = ["sprig", "cushion", "tunnel", "owl"]

type Scorekeeper {
  colony: Int = 18,
  sent: Int = 0,
  packed: List<Int> = [10, 3, 1, 4],
  ledger: List<Text> = [],
  springs: List<Text> = [],
  owls: List<Text> = [],
}

fn draw_and_look(tab: BrowserTab) -> Int {
  draw(tab, 1)
  label = tab.attribute(css(".tray li:last-child"), "aria-label") else panic("nothing was drawn")
  token_names.find_where(name => label.lower_ascii().ends_with(name)) else panic("unknown token")
}

// Draws up to nine tokens, whatever the risk. Returns the moss, and whether it was lost.
fn gather(tab: BrowserTab, take left: List<Int>) -> (Int, Bool) {
  var moss = 0, danger = 0
  for _ in 0..9 {
    expect bag_counts(tab) == left.map(count => "{count}").join(" | ")
    warning = shown(tab, ".notice strong")
    if danger + left[3] < 3 {
      expect warning == "All clear"
    } else if danger < 2 {
      expect warning == "The next draw is safe"
    } else {
      expect warning.starts_with("{left[3]} in {left.sum()} chance of disaster")
    }

    kind = draw_and_look(tab)
    left[kind] -= 1
    moss += [1, 2, 0, 0][kind]
    danger += [0, 0, -1, 1][kind]
    if danger == 3 { break }
  }

  (moss, danger == 3)
}

fn Scorekeeper.play_winter(edit self, tab: BrowserTab, year: Int) {
  (autumn, owls) = (@colony, @packed[3])
  coming = if year < 10 { "{4 + autumn / 10} owls" } else { "The end" }
  expect shown(tab, ".forecast b") == "{owls} owls | {coming}"
  (moss, is_lost) = gather(tab, @packed)
  end_winter(tab)
  @colony = (autumn + 5) / 6 * (if is_lost { 2 } else { 2 + moss })
  @packed[3] = 4 + autumn / 10
  harvest = if is_lost { "{moss} lost" } else { "{moss}" }
  @ledger.extend(["{year}", "{autumn}", "{owls}", harvest, "{@colony}"])
  @springs.push("{@colony}")
  @owls.push("{owls}")
}

fn Scorekeeper.play_summer(edit self, tab: BrowserTab, year: Int) {
  if year % 3 == 0 and @colony > 4 {
    pick(tab, "send")
    leavers = (@colony + 1) / 2
    @colony -= leavers
    @sent += leavers
    @packed[1] += 1
    @ledger.push("Sent {leavers} away")
  } else if year % 3 == 1 {
    pick(tab, "dig")
    @packed[2] += 1
    @ledger.push("Dug")
  } else {
    pick(tab, "breed")
    @colony *= 2
    @packed[0] -= 1
    @ledger.push("Bred")
  }

  begin_winter(tab)
  expect shown(tab, ".masthead dd") == "{year + 1} of 10 | {@colony} | {@sent} | {@colony + @sent}"
}

test "every figure in a whole game agrees with the scorekeeper's" {
  set_time_limit(120s)
  tundra = each(2, 9, 404)
  tab = open_game(tundra: tundra)
  var keeper = Scorekeeper {}
  for year in 1..=10 {
    keeper.play_winter(tab, year)
    if year < 10 { keeper.play_summer(tab, year) } else { keeper.ledger.push("The end") }
  }

  score = keeper.sent + keeper.colony
  expect shown(tab, ".total") == "{score} lemmings"
  expect shown(tab, ".parts") == "{keeper.sent} sent away + {keeper.colony} at home"
  expect tab.texts(css(".chart .count")) == keeper.springs
  expect tab.texts(css(".chart .owls text")) == keeper.owls
  expect tab.texts(css("tbody td")) == keeper.ledger

  tab.click("Copy the result")
  copied = tab.copied() else panic("nothing was copied")
  expect copied.starts_with("Lemming Year, tundra {tundra}: ")
  expect copied.ends_with(" {score} lemmings")
}

test "every screen fits a small phone" {
  set_time_limit(120s)
  tab = open_game()
  tab.resize(360, 700)
  draw(tab, 12)
  wait(1s)
  expect not tab.overflows_horizontally(css("html"))
  end_winter(tab)
  pick(tab, "send")
  expect not tab.overflows_horizontally(css(".turn"))
  tab.click("New game")
  tab.click("Start")
  idle_through_game(tab, "send")
  expect not tab.overflows_horizontally(css("html"))
}

test "clicking about at random breaks nothing" {
  set_time_limit(120s)
  open_game().run_random_steps(200)
}
