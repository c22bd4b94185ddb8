// Whole games, played through the page. A scorekeeper follows along from the tokens in the tray,
// with sums of its own that share no code with the rules, and checks what the page says. The last
// two tests follow README.md's example, and play at random.
import test_tabs { BrowserTab, css, open_tab, wait }
import ./helpers {
  bag_counts, begin_winter, draw, end_winter, moss_gauge, notice, open_game, pick, read_out, shown,
  start_again, tokens_drawn, tray_labels,
}

with test_tabs

// The scorekeeper's own kinds of token, in the order in which the page lists them.
table Kind   | in_first_bag: Int | is_find: Bool {
  sprig      | 10                | false
  cushion    | 3                 | false
  tunnel     | 1                 | false
  owl        | 4                 | false
  cloudberry | 0                 | true
  root       | 0                 | true
  larder     | 0                 | true
  snowdrift  | 0                 | true
}

fn kind_in(label: Str) -> Kind {
  Kind.all.first_where(kind => label.lower_ascii().contains(kind.name)) else panic("unknown token")
}

// The find that the scorekeeper wants next. It takes the second offer and the first by turns.
type Purchase { price: Int = 3, is_second_offer: Bool = true }

type Buying = nothing | in_winter | in_spring

type Scorekeeper {
  buying: Buying,
  next_purchase: Purchase = Purchase {},
  colony: Int = 18,
  sent: Int = 0,
  packed: Map<Kind, Int> = Map.of(Kind.all, kind => (kind, kind.in_first_bag)),
  ledger: List<Text> = [],
  springs: List<Text> = [],
  owls: List<Text> = [],
}

// The scorekeeper's count of one winter.
type Tally {
  autumn: Int,
  packed: Map<Kind, Int>,
  left: Map<Kind, Int>,
  unspent: Int = 0,
  stored: Int = 0,
  spent: Int = 0,
  find: Text = "None",
  out: Int = 0,
  unused: Int = 0,
}

fn Tally.nests(self) -> Int { (@autumn + 5) / 6 }

fn Tally.held(self) -> Int {
  if @out == 3 { @stored } else { @unspent }
}

fn Tally.spring(self) -> Int { @nests() * (2 + @held()) }

fn Tally.draw_and_count(edit self, tab: BrowserTab) {
  said_before = read_out(tab)
  draw(tab, 1)
  label = tab.attribute(css(".tray li:last-child"), "aria-label") else panic("nothing was drawn")
  (kind, before) = (kind_in(label), @unspent)
  expect (label == "Canceled owl") == (kind == :owl and @unused > 0)
  @left[kind] -= 1
  match kind {
    :sprig => @unspent += 1
    :cushion => @unspent += 2
    :tunnel => @unused += 1
    :owl if @unused > 0 => @unused -= 1
    :owl => @out += 1
    :cloudberry => @unspent += 1 + 2 * @out
    :root => @unspent += 1 + @packed[:tunnel] - @left[:tunnel]
    :larder => (@unspent, @stored) = (before + 1, before + 1)
    :snowdrift => {
      @unspent += 1
      if @out > 0 {
        @out -= 1
        @left[:owl] += 1
      }
    }
  }

  if kind.is_find {
    expect label.ends_with(", {@unspent - before} moss")
      and shown(tab, ".tray li:last-child b") == "+{@unspent - before}"
  }

  // A screen reader only speaks when a text that was already there changes.
  said = read_out(tab)
  expect said.size == said_before.size
  expect said.any(
    text => not said_before.has(text)
      and text.lower_ascii().contains(kind.name)
      and text.contains("You hold {@held()} moss")
  )
}

// `preview` is what the offers should say before the colony that the purchase would leave.
fn Tally.buy_if_able(edit self, tab: BrowserTab, wanted: Purchase, preview: Str) {
  price = wanted.price
  can_buy = @spent == 0 and price <= @held()
  expect tab.count(css(".offers.open")) == Int(can_buy)
  if not can_buy { return }

  [first, second] = tab.texts(css(".offer strong")) else panic("there aren't two offers")
  @find = if wanted.is_second_offer { second } else { first }
  for _ in 0..price {
    if @stored == @unspent or @out == 3 { @stored -= 1 }
    @unspent -= 1
  }

  expect shown(tab, ".offers p") == "Buy one for {price} moss. {preview} {@spring()}."
  tab.click(css(".offer", showing: @find))
  expect kind_in(shown(tab, ".bought strong")) == kind_in(@find)
  (@find, @spent) = (shown(tab, ".bought strong"), price)
  @check_counts(tab)
}

fn Tally.check_counts(self, tab: BrowserTab) {
  listed = Kind.all.filter(kind => not kind.is_find or @packed[kind] > 0)
  expect bag_counts(tab) == listed.map(kind => "{@left[kind]}").join(" | ")
  expect shown(tab, ".stored") == if @packed[:larder] > 0 { "({@stored} stored)" } else { "" }
  var to_break_even = 0
  while @nests() * (2 + to_break_even) < @autumn { to_break_even += 1 }
  change = if @spring() < @autumn { "−{@autumn - @spring()}" } else { "+{@spring() - @autumn}" }
  expect shown(tab, ".turn dd")
    == "{@out} of 3 | {@unused} | {@unspent} ({to_break_even} to break even) | {@spring()} ({change})"
}

fn Tally.check_warning(self, tab: BrowserTab) {
  [headline, detail, button] = tab.texts(css(".notice strong, .notice p, .moves .primary")) else {
    panic("there's no warning")
  }

  spare = 2 - @out + @unused
  tunnels = @unused.with_noun("unused tunnel", "unused tunnels")
  expect detail.starts_with("{@out.with_noun("owl", "owls")} out, {tunnels}.")
  if @left[:owl] <= spare {
    expect headline == "All clear" and button == "Draw"
  } else if spare > 0 {
    expect headline == "The next draw is safe" and button == "Draw"
    expect detail.contains("You can survive {spare} more")
  } else {
    expect headline.starts_with("{@left[:owl]} in {@left.values().sum()} chance of disaster")
    expect detail.contains("leaves you with {(2 + @stored) * @nests()} lemmings.")
      and button == "Risk a draw"
  }
}

// Draws so many tokens, whatever the risk. It buys any find that's wanted as soon as it can.
fn Tally.gather(edit self, tab: BrowserTab, draws: Int, wanted: Purchase?) {
  @check_counts(tab)
  for _ in 0..draws {
    if wanted is some(purchase) { @buy_if_able(tab, purchase, "Going home then gives") }
    @check_warning(tab)
    @draw_and_count(tab)
    @check_counts(tab)
    if @out == 3 { break }
  }
}

fn Scorekeeper.play_winter(edit self, tab: BrowserTab, year: Int) {
  (autumn, owls) = (@colony, @packed[:owl])
  coming = if year < 10 { "{4 + autumn / 10} owls" } else { "The end" }
  expect shown(tab, ".forecast b") == "{owls} owls | {coming}"
  var tally = Tally { autumn, packed: @packed, left: @packed }
  tally.gather(
    tab,
    if @buying == :nothing { 9 } else { 14 },
    if @buying == :in_winter and year < 10 { @next_purchase } else { none },
  )
  if @buying == :in_spring and year < 10 {
    if tally.out < 3 { tab.click("Go home") }
    tally.buy_if_able(tab, @next_purchase, "The colony would then be")
  }

  end_winter(tab)
  @colony = tally.spring()
  @packed[:owl] = 4 + autumn / 10
  gathered = tally.unspent + tally.spent
  lost = if tally.out == 3 { "{tally.unspent - tally.stored} lost" } else { "0" }
  @ledger.extend(["{year}", "{autumn}", "{owls}", "{gathered}", "{tally.spent}"])
  @ledger.extend([lost, "{tally.held()}", "{@colony}", tally.find])
  if tally.spent > 0 {
    @packed[kind_in(tally.find)] += 1
    @next_purchase.price += 2
    @next_purchase.is_second_offer = not @next_purchase.is_second_offer
  }

  @springs.push("{@colony}")
  @owls.push("{owls}")
}

fn Scorekeeper.play_summer(edit self, tab: BrowserTab, year: Int) {
  if year % 3 == 0 and @colony > 4 {
    pick(tab, "send")
    leavers = (@colony + 1) / 2
    @colony -= leavers
    @sent += leavers
    @packed[:cushion] += 1
    @ledger.push("Sent {leavers} away")
  } else if year % 3 == 1 {
    pick(tab, "dig")
    @packed[:tunnel] += 1
    @ledger.push("Dug")
  } else {
    pick(tab, "breed")
    @colony *= 2
    @packed[:sprig] -= 1
    @ledger.push("Bred")
  }

  begin_winter(tab)
  expect shown(tab, ".masthead dd") == "{year + 1} of 10 | {@colony} | {@sent} | {@colony + @sent}"
}

test "every figure in a whole game agrees with the scorekeeper's" {
  set_time_limit(120s)
  (tundra, buying) = (each(2, 9, 404), each(Buying.nothing, :in_winter, :in_spring))
  tab = open_game(tundra: tundra)
  var keeper = Scorekeeper { buying }
  for year in 1..=10 {
    keeper.play_winter(tab, year)
    if year < 10 { keeper.play_summer(tab, year) } else { keeper.ledger.push("The end") }
  }

  expect (keeper.next_purchase.price > 3) == (buying != :nothing)
  score = keeper.sent + keeper.colony
  expect shown(tab, ".total") == "{score} lemmings"
  expect shown(tab, ".parts") == "{keeper.sent} sent away + {keeper.colony} at home"
  expect tab.texts(css(".chart .count")) == keeper.springs
  expect tab.texts(css(".chart .owls text")) == keeper.owls
  expect tab.texts(css("tbody td")) == keeper.ledger

  tab.click("Copy the result")
  copied = tab.copied() else panic("nothing was copied")
  expect copied.starts_with("Lemming Year, tundra {tundra}: ")
  expect copied.ends_with(" {score} lemmings")
}

test "the README's first winter goes as it's written" {
  tab = open_tab("/")
  start_again(tab)
  expect shown(tab, ".turn header p").starts_with("18 lemmings in 3 nests.")
  tab.click("Draw while it's safe")
  wait(5s)
  expect tokens_drawn(tab) == 8 and moss_gauge(tab) == "5"
  expect notice(tab).starts_with("1 in 10 chance of disaster (10%) | 2 owls out")
  draw(tab, 3)
  expect tray_labels(tab)[8..] == ["Moss sprig", "Moss sprig", "Moss cushion"]
  expect moss_gauge(tab) == "9"
  tab.click("Go home")
  expect shown(tab, ".notice strong") == "The colony grows from 18 to 33"
}

test "clicking about at random breaks nothing" {
  set_time_limit(120s)
  open_game().run_random_steps(200)
}
