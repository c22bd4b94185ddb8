import ./bag { Token }
import ./outlook { safe_moss }

// Unlike `draw_tokens`, this goes through the game's own draw, so that a disaster ends the winter.
fn Game.draw_all(edit self, tokens: [Token]) {
  for token in tokens { @draw(@winter.forage.bag.first_pick(token)) }
}

fn Game.finish_winter(edit self, tokens: [Token]) {
  @draw_all(tokens)
  if @season == :winter { @go_home() }
  @leave_spring()
}

test "a boom brings its owls a year later, and they go a year after the colony does" {
  var game = Game()
  game.finish_winter([:cushion, :cushion, :cushion, :sprig, :sprig])
  expect game.colony() == 30

  game.follow(:breed)
  expect (game.colony(), game.winter.owls(), game.next_owls()) == (60, 5, 10)
  game.finish_winter([:cushion, :cushion, :cushion])
  game.follow(:send(74))
  expect (game.colony(), game.score()) == (6, 80)
  expect game.winter.forage.bag == Bag { sprigs: 9, cushions: 4, tunnels: 1, owls: 10 }

  game.finish_winter([])
  game.follow(:dig)
  expect game.winter.forage.bag == Bag { sprigs: 9, cushions: 4, tunnels: 2, owls: 4 }
}

test "a third owl brings the spring at once" {
  var game = Game()
  game.draw_all([:owl, :owl, :owl])
  expect game.season == :spring and game.colony() == 6 and not game.can_draw()
}

test "a colony that never forages dwindles to a pair, but lasts ten winters" {
  var game = Game()
  for _ in 0..9 {
    game.finish_winter([])
    game.follow(:dig)
  }

  game.finish_winter([])
  expect game.season == :over and game.year() == 10 and game.score() == 2
  expect not game.can_follow(:dig)
}

test "the luckiest game there is doesn't overflow" {
  var game = Game()
  while game.season != :over {
    while game.winter.forage.bag.has_moss() { game.draw(0) }
    game.finish_winter([])
    if game.can_follow(:breed) { game.follow(:breed) }
  }

  expect game.score() > 20_000_000
}

// The start of a second winter, with 18 lemmings.
fn owning_a_larder() -> Game {
  var game = Game()
  game.draw_all([:cushion, :cushion, :cushion, :sprig])
  game.buy(:larder)
  game.finish_winter([])
  game.follow(:dig)
  game
}

// That winter with two owls out, and 7 moss of which 5 is stored.
fn with_a_larder() -> Game {
  var game = owning_a_larder()
  game.draw_all([:cushion, :cushion, :larder, :cushion, :owl, :owl])
  game
}

test "stored moss lets a colony grow in a disaster, and the rest is lost" {
  var game = with_a_larder()
  game.draw_all([:owl])
  expect (game.winter.colony, game.colony(), game.winter.forage.lost()) == (18, 21, 2)
}

test "after a disaster only stored moss can pay, and what was lost stays lost" {
  var game = with_a_larder()
  game.draw_all([:owl])
  expect game.can_buy() and game.colony_after_buying() == 6
  game.buy(:root)
  forage = game.winter.forage
  expect (forage.spent, forage.lost(), forage.held(), forage.stored) == (5, 2, 0, 0)
  expect game.season == :spring and game.colony() == 6 and not game.can_buy()
}

test "lost moss doesn't make up the price" {
  var game = owning_a_larder()
  game.draw_all([:cushion, :sprig, :larder, :cushion, :cushion, :owl, :owl, :owl])
  expect (game.winter.forage.unspent(), game.winter.forage.stored, game.price()) == (8, 4, 5)
  expect not game.can_buy()
}

test "unstored moss is spent first in spring too" {
  var game = owning_a_larder()
  game.draw_all(List.filled(3, Token.cushion) + List.filled(8, Token.sprig) + [:larder, :sprig])
  game.go_home()
  expect (game.winter.forage.unspent(), game.winter.forage.stored, game.colony()) == (16, 15, 54)
  game.buy(:root)
  expect (game.winter.forage.unspent(), game.winter.forage.stored, game.colony()) == (11, 11, 39)
}

test "unstored moss is spent first, and the find is kept however the winter ends" {
  var game = with_a_larder()
  expect (game.price(), game.colony_after_buying()) == (5, 12)
  game.buy(:root)
  expect (game.winter.forage.unspent(), game.winter.forage.stored) == (2, 2)
  game.finish_winter(if each(false, true) { [:owl] } else { [] })
  expect game.colony() == 12
  game.follow(:dig)
  expect game.winter.forage.bag
    == Bag { sprigs: 10, cushions: 3, tunnels: 3, owls: 5, roots: 1, larders: 1 }
}

test "the price rises with each purchase and not with the years, and winter 10 sells nothing" {
  var game = Game(), prices = List<Int>()
  for year in 1..=10 {
    game.draw_all(List.filled(10, Token.sprig) + [:cushion, :cushion, :cushion])
    prices.push(game.price())
    expect game.can_buy() == (year < 10)
    if year % 2 == 1 { game.buy(:root) }
    game.finish_winter([])
    expect not game.can_buy()
    if year < 10 { game.follow(:dig) }
  }

  expect prices == [3, 5, 5, 7, 7, 9, 9, 11, 11, 13] and game.winter.forage.packed.roots == 5
}

test "the luckiest games with finds don't overflow, and each summer has an estimate" {
  find = Find.all[each(0..4)]
  plan = each(Plan.breed, :dig)
  var game = Game()
  while game.season != :over {
    left = copy game.winter.forage.bag
    game.draw_all([:owl, :owl])
    for token in [Token.sprig, :cushion, :tunnel, :cloudberry, :root, :larder, :snowdrift] {
      game.draw_all(List.filled(left.count(token), token))
    }

    if game.can_buy() { game.buy(find) }
    game.finish_winter([])
    if game.can_follow(plan) {
      expect safe_moss(game.next_bag(plan)) > 0.0
      game.follow(plan)
    }
  }

  expect game.winter.forage.packed.finds() >= 6
}
