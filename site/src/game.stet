// A whole game: ten winters, with a summer's plan between each and the next.
import ./bag { Bag, Token }
import ./finds { Find, first_price, price_step }
import ./forage { Forage }
import ./owls { owls_after, resident_owls }
import ./summer { Plan }
import ./winter { Colony, Winter }

pub const years_in_game = 10
pub const first_colony = 18

const first_bag = Bag { sprigs: 10, cushions: 3, tunnels: 1, owls: resident_owls }

// Spring is the pause in which the player sees how the winter went, and can still buy its find.
pub type Season = winter | spring | summer | over

pub data Year { winter: Winter, plan: Plan }

pub type Game {
  pub readonly past: List<Year> = [],
  pub readonly winter: Winter,
  pub readonly season: Season = :winter,
}
  // Every winter of the game follows from the year before it.
  claim if @past.last() is some(last) { follows(last, @winter) } else { is_first(@winter) }
  claim every i in 1..@past.size { follows(@past[i - 1], @past[i].winter) }
  // The bag never has more than one find for each year gone by.
  claim @winter.forage.packed.finds() <= @past.size
  // A disaster ends the foraging.
  claim if @season == :winter { not @winter.forage.is_disaster() }
  // The game ends after the tenth winter, and no sooner.
  claim match @season {
    :winter | :spring => @past.size <= 9
    :summer => @past.size < 9
    :over => @past.size == 9
  }

spec fn is_first(winter: Winter) -> Bool {
  winter.colony == 18
    and winter.forage.packed == Bag { sprigs: 10, cushions: 3, tunnels: 1, owls: 4 }
}

spec fn follows(last: Year, next: Winter) -> Bool {
  spring = last.winter.spring_colony()
  planned = last.plan.bag_after(last.winter.forage.packed, spring)
  packed = next.forage.packed
  bought = last.winter.forage.bought?.token
  packed.owls == 4 + last.winter.colony / 10
    and (every token: Token {
      token == :owl or packed.count(token) == planned.count(token) + Int(bought == token)
    })
    and next.colony == last.plan.colony_after(spring)
}

pub fn Game.new() -> Game {
  Game { winter: Winter { colony: first_colony, forage: Forage(first_bag) } }
}

pub fn Game.year(self) -> Int { @past.size + 1 }

// The score is final once the tenth winter has ended, though the result may not have been opened.
pub fn Game.is_finished(self) -> Bool { @year() == years_in_game and @season != :winter }

// The lemmings that are at home now.
pub fn Game.colony(self) -> Colony {
  if @season == :winter { @winter.colony } else { @winter.spring_colony() }
}

pub fn Game.sent_away(self) -> Int { @past.sum(year => year.plan.leavers()) }

pub fn Game.score(self) -> Int {
  spec at_home = if @season == :winter { @winter.colony } else { @winter.spring_colony() }
  claim result == @past.sum(year => year.plan.leavers()) + at_home

  @sent_away() + @colony()
}

// The best of this game and the earlier ones. Only a finished game counts.
pub fn best_score(latest: Game, earlier_best: Size) -> Size {
  spec winters_ended = latest.past.size + if latest.season == :winter { 0 } else { 1 }
  claim result == if winters_ended == 10 { max(latest.score(), earlier_best) } else { earlier_best }

  if latest.is_finished() { max(latest.score(), earlier_best) } else { earlier_best }
}

// These were settled by this autumn's count, so nothing that the player does now can change them.
pub fn Game.next_owls(self) -> Size { owls_after(@winter.colony) }

// The colony that will begin next winter, after this plan if one has been chosen.
pub fn Game.next_colony(self, plan: Plan?) -> Int {
  if plan is some(chosen) { chosen.colony_after(@colony()) } else { @colony() }
}

// Next winter's bag, after this plan if one has been chosen. Every drawn token goes back in, and
// so does a find that has been bought.
pub fn Game.next_bag(self, plan: Plan?) -> Bag {
  var refilled = Bag { ..@winter.forage.packed, owls: @next_owls() }
  if @winter.forage.bought is some(find) { refilled.add(find.token, 1) }
  if plan is some(chosen) { chosen.bag_after(refilled, @winter.spring_colony()) } else { refilled }
}

pub fn Game.can_draw(self) -> Bool {
  // In winter, only an empty bag stops the player.
  claim result == (@season == :winter and @winter.forage.bag.total() > 0)

  @season == :winter and @winter.forage.can_draw()
}

// Whether another draw is a foregone choice, with something to gain and nothing to lose.
pub fn Game.has_free_draw(self) -> Bool {
  spec left = @winter.forage.bag
  spec has_moss = left.total() > left.tunnels + left.owls
  claim result == (@season == :winter and has_moss and not @has_risky_draw())

  @can_draw() and @winter.forage.bag.has_moss() and @winter.forage.warning() is not :risky(_, _)
}

pub fn Game.has_risky_draw(self) -> Bool {
  spec now = @winter.forage
  claim result
    == (@season == :winter and now.owls_out == 2 and now.unused_tunnels == 0 and now.bag.owls > 0)

  @can_draw() and @winter.forage.warning() is :risky(_, _)
}

pub fn Game.draw(edit self, pick: Int) {
  require @can_draw() and 0 <= pick < @winter.forage.bag.total()
  spec before = old @winter.forage

  // The token that was picked comes out, so `counts_are_the_odds` holds for a game's draws.
  claim @winter.forage.drawn == before.drawn + [before.bag.token_at(pick)]

  // Nothing but the foraging changes.
  claim @winter.forage.packed == before.packed
  claim @winter.colony == old @winter.colony and @past == old @past

  // Only a disaster ends the winter, and only a risky draw can be one.
  claim @season == if @winter.forage.is_disaster() { Season.spring } else { Season.winter }
  claim if not old @has_risky_draw() { @season == :winter }
  claim @next_owls() == old @next_owls()

  @winter.forage.draw(pick)
  if @winter.forage.is_disaster() { @season = :spring }
}

// A find from the last winter would come too late.
pub fn Game.has_offers(self) -> Bool { @year() < years_in_game }

// What a find costs this year.
pub fn Game.price(self) -> Size {
  first_price + price_step * @past.count(year => year.winter.forage.bought is not none)
}

pub fn Game.can_buy(self) -> Bool {
  spec now = @winter.forage
  spec earlier_finds = @past.count(year => year.winter.forage.bought is not none)
  spec held = if now.is_disaster() { now.stored } else { now.unspent() }
  claim result
    == ((@season == :winter or @season == :spring)
      and @past.size < 9
      and now.bought is none
      and held >= 3 + 2 * earlier_finds)

  forage = @winter.forage
  is_on_offer = @season is :winter | :spring and @has_offers()
  is_on_offer and forage.bought is none and forage.held() >= @price()
}

// The colony in spring, if the player buys a find now and draws no more.
pub fn Game.colony_after_buying(self) -> Int {
  @winter.spring_colony() - @winter.nests() * @price()
}

pub fn Game.buy(edit self, find: Find) {
  require @can_buy()
  spec before = old @winter.forage
  spec cost = 3 + 2 * (old @past).count(year => year.winter.forage.bought is not none)
  claim @winter.forage.bought == find and @winter.forage.spent == cost
  claim @winter.forage.unspent() == before.unspent() - cost
  claim @winter.forage.stored
    == if before.is_disaster() {
      before.stored - cost
    } else {
      min(before.stored, before.unspent() - cost)
    }

  // Each moss that's spent is one young fewer in every nest, and lost moss never pays.
  claim @winter.spring_colony() == old @winter.spring_colony() - @winter.nests() * cost
  claim @winter.forage.lost() == before.lost() and @winter.forage.held() == before.held() - cost

  // The colony is the one that the offer previewed.
  claim @winter.spring_colony() == old @colony_after_buying()

  // The season goes on, with the same bag and the same risk.
  claim @winter.forage.packed == before.packed and @winter.forage.bag == before.bag
  claim @winter.forage.drawn == before.drawn and @winter.forage.warning() == before.warning()
  claim @season == old @season
  claim @winter.colony == old @winter.colony and @past == old @past
  claim @next_owls() == old @next_owls()

  price = @price()
  @winter.forage.buy(find, price)
}

pub fn Game.go_home(edit self) {
  require @season == :winter
  claim @season == :spring and @winter == old @winter and @past == old @past
  claim @next_owls() == old @next_owls()

  @season = :spring
}

pub fn Game.leave_spring(edit self) {
  require @season == :spring
  claim @season is :summer | :over
  claim @winter == old @winter and @past == old @past
  claim @next_owls() == old @next_owls()

  @season = if @year() == years_in_game { :over } else { :summer }
}

pub fn Game.can_follow(self, plan: Plan) -> Bool {
  // Every summer has a way on, and only leavers that can't be spared are refused.
  claim result
    == (@season == :summer
      and if plan is :send(leavers) { 0 < leavers and @colony() - leavers >= 2 } else { true })

  @season == :summer and plan.suits(@winter.spring_colony())
}

pub fn Game.follow(edit self, plan: Plan) {
  require @can_follow(plan)

  // The year goes on record as it was played, and the next begins with every token in the bag.
  claim @past == old @past + [Year { winter: old @winter, plan }]
  claim @season == :winter and @winter.forage.drawn.is_empty() and @winter.forage.bought is none

  // The bag and the colony are the ones that the summer previewed.
  claim @winter.forage.bag == old @next_bag(plan) and @winter.colony == old @next_colony(plan)

  // The forecast comes true, whatever the plan.
  claim @winter.forage.bag.owls == old @next_owls()

  // No summer costs the player a point.
  claim @score() == old @score() + if plan == :breed { old @colony() } else { 0 }

  next = Winter { colony: @next_colony(plan), forage: Forage(@next_bag(plan)) }
  @past.push(Year { winter: @winter, plan })
  @winter = next
  @season = :winter
}
