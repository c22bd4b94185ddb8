// Whole games, played through the page. A scorekeeper follows along from the tokens in the tray,
// with sums of its own that share no code with the rules, and checks what the page says.
import json
import test_tabs { BrowserTab, css, wait }
import ./helpers {
  bag_counts, begin_winter, draw, end_winter, idle_through_game, open_game, pick, shown,
}
import ./journal { Journal }

with test_tabs

const token_names: List<Text> = ["sprig", "cushion", "tunnel", "owl"]

type Scorekeeper {
  colony: Int = 18,
  sent: Int = 0,
  packed: List<Int> = [10, 3, 1, 4],
  ledger: List<Text> = [],
  springs: List<Text> = [],
  owls: List<Text> = [],
}

// The scorekeeper's count of one winter. `left` is in the order of `token_names`.
type Tally { autumn: Int, left: List<Int>, moss: Int = 0, out: Int = 0, unused: Int = 0 }

fn Tally.nests(self) -> Int { (@autumn + 5) / 6 }

fn Tally.spring(self) -> Int {
  @nests() * if @out == 3 { 2 } else { 2 + @moss }
}

fn Tally.draw_and_count(edit self, tab: BrowserTab) {
  draw(tab, 1)
  label = tab.attribute(css(".tray li:last-child"), "aria-label") else panic("nothing was drawn")
  kind =
    token_names.find_where(name => label.lower_ascii().ends_with(name)) else panic("unknown token")
  expect (label == "Canceled owl") == (token_names[kind] == "owl" and @unused > 0)
  @left[kind] -= 1
  match token_names[kind] {
    "sprig" => @moss += 1
    "cushion" => @moss += 2
    "tunnel" => @unused += 1
    "owl" if @unused > 0 => @unused -= 1
    else => @out += 1
  }
}

fn Tally.check_counts(self, tab: BrowserTab) {
  expect bag_counts(tab) == @left.map(count => "{count}").join(" | ")
  var to_hold = 0
  while @nests() * (2 + to_hold) < @autumn { to_hold += 1 }
  change = if @spring() < @autumn { "−{@autumn - @spring()}" } else { "+{@spring() - @autumn}" }
  expect shown(tab, ".turn dd")
    == "{@out} of 3 | {@unused} | {@moss} ({to_hold} to break even) | {@spring()} ({change})"
}

fn Tally.check_warning(self, tab: BrowserTab) {
  [headline, detail, button] = tab.texts(css(".notice strong, .notice p, .moves .primary")) else {
    panic("there's no warning")
  }

  spare = 2 - @out + @unused
  tunnels = @unused.with_noun("unused tunnel", "unused tunnels")
  expect detail.starts_with("{@out.with_noun("owl", "owls")} out, {tunnels}.")
  if @left[3] <= spare {
    expect headline == "All clear" and button == "Draw"
  } else if spare > 0 {
    expect headline == "The next draw is safe" and button == "Draw"
    expect detail.contains("You can survive {spare} more")
  } else {
    expect headline.starts_with("{@left[3]} in {@left.sum()} chance of disaster")
    expect detail.contains("leaves you with {2 * @nests()} lemmings.") and button == "Risk a draw"
  }
}

// Draws up to nine tokens, whatever the risk.
fn Tally.gather(edit self, tab: BrowserTab) {
  @check_counts(tab)
  for _ in 0..9 {
    @check_warning(tab)
    @draw_and_count(tab)
    @check_counts(tab)
    if @out == 3 { break }
  }
}

fn Scorekeeper.play_winter(edit self, tab: BrowserTab, year: Int) {
  (autumn, owls) = (@colony, @packed[3])
  coming = if year < 10 { "{4 + autumn / 10} owls" } else { "The end" }
  expect shown(tab, ".forecast b") == "{owls} owls | {coming}"
  var tally = Tally { autumn, left: @packed }
  tally.gather(tab)
  end_winter(tab)
  @colony = tally.spring()
  @packed[3] = 4 + autumn / 10
  (lost, fed) = if tally.out == 3 { ("{tally.moss} lost", "0") } else { ("0", "{tally.moss}") }
  @ledger.extend([
    "{year}",
    "{autumn}",
    "{owls}",
    "{tally.moss}",
    "0",
    lost,
    fed,
    "{@colony}",
    "None",
  ])
  @springs.push("{@colony}")
  @owls.push("{owls}")
}

fn Scorekeeper.play_summer(edit self, tab: BrowserTab, year: Int) {
  if year % 3 == 0 and @colony > 4 {
    pick(tab, "send")
    leavers = (@colony + 1) / 2
    @colony -= leavers
    @sent += leavers
    @packed[1] += 1
    @ledger.push("Sent {leavers} away")
  } else if year % 3 == 1 {
    pick(tab, "dig")
    @packed[2] += 1
    @ledger.push("Dug")
  } else {
    pick(tab, "breed")
    @colony *= 2
    @packed[0] -= 1
    @ledger.push("Bred")
  }

  begin_winter(tab)
  expect shown(tab, ".masthead dd") == "{year + 1} of 10 | {@colony} | {@sent} | {@colony + @sent}"
}

test "every figure in a whole game agrees with the scorekeeper's" {
  set_time_limit(120s)
  tundra = each(2, 9, 404)
  tab = open_game(tundra: tundra)
  var keeper = Scorekeeper {}
  for year in 1..=10 {
    keeper.play_winter(tab, year)
    if year < 10 { keeper.play_summer(tab, year) } else { keeper.ledger.push("The end") }
  }

  score = keeper.sent + keeper.colony
  expect shown(tab, ".total") == "{score} lemmings"
  expect shown(tab, ".parts") == "{keeper.sent} sent away + {keeper.colony} at home"
  expect tab.texts(css(".chart .count")) == keeper.springs
  expect tab.texts(css(".chart .owls text")) == keeper.owls
  expect tab.texts(css("tbody td")) == keeper.ledger

  tab.click("Copy the result")
  copied = tab.copied() else panic("nothing was copied")
  expect copied.starts_with("Lemming Year, tundra {tundra}: ")
  expect copied.ends_with(" {score} lemmings")
}

// Plays to the last winter without a risk, digging for four summers and then breeding.
fn boom_on(tundra: Int) -> Journal {
  var played = Journal { tundra }
  for year in 1..=9 {
    while played.replay().has_free_draw() { played.add(:draw) }
    played.moves.extend([:go_home, :leave_spring, :follow(if year <= 4 { :dig } else { :breed })])
  }

  played
}

test "the bag and the forecast list every owl, when there are more than the scene has room for" {
  played = boom_on(7)
  last_year = played.replay().past.last() else panic("no year was played")
  owls = 4 + last_year.winter.colony / 10
  tab = open_game()
  tab.store(:local, "lemming-year", "\{\"journal\":{json.encode(played)}}")
  expect tab.count(css(".flying")) < owls
  expect shown(tab, ".bag .owl b") == "{owls}"
  expect shown(tab, ".forecast b") == "{owls} owls | The end"
  expect shown(tab, ".owls [data-year='10'] text") == "{owls}"
}

test "every screen fits a small phone" {
  set_time_limit(120s)
  tab = open_game()
  tab.resize(360, 700)
  draw(tab, 12)
  wait(1s)
  expect not tab.overflows_horizontally(css("html"))
  end_winter(tab)
  pick(tab, "send")
  expect not tab.overflows_horizontally(css(".turn"))
  tab.click("New game")
  tab.click("Start")
  idle_through_game(tab, "send")
  expect not tab.overflows_horizontally(css("html"))
}

test "clicking about at random breaks nothing" {
  set_time_limit(120s)
  open_game().run_random_steps(200)
}
