import ./bag { Token }

fn Game.spend_winter(edit self, tokens: [Token]) {
  for token in tokens { @draw(@winter.forage.bag.first_pick(token)) }
  if @season == :winter { @go_home() }
  @leave_spring()
}

test "a boom brings its owls a year later, and they go a year after the colony does" {
  var game = Game()
  game.spend_winter([:cushion, :cushion, :cushion, :sprig, :sprig])
  expect game.colony() == 30

  game.follow(:breed)
  expect (game.colony(), game.winter.owls(), game.next_owls()) == (60, 5, 10)
  game.spend_winter([:cushion, :cushion, :cushion])
  game.follow(:send(74))
  expect (game.colony(), game.score()) == (6, 80)
  expect game.winter.forage.bag == Bag { sprigs: 9, cushions: 4, tunnels: 1, owls: 10 }

  game.spend_winter([])
  game.follow(:dig)
  expect game.winter.forage.bag == Bag { sprigs: 9, cushions: 4, tunnels: 2, owls: 4 }
}

test "a third owl brings the spring at once" {
  var game = Game()
  for _ in 0..3 { game.draw(game.winter.forage.bag.first_pick(:owl)) }
  expect game.season == :spring and game.colony() == 6 and not game.can_draw()
}

test "a colony that never forages dwindles to a pair, but lasts ten winters" {
  var game = Game()
  for _ in 0..9 {
    game.spend_winter([])
    game.follow(:dig)
  }

  game.spend_winter([])
  expect game.season == :over and game.year() == 10 and game.score() == 2
  expect not game.can_follow(:dig)
}

test "the luckiest game there is doesn't overflow" {
  var game = Game()
  while game.season != :over {
    while game.winter.forage.bag.has_moss() { game.draw(0) }
    game.spend_winter([])
    if game.can_follow(:breed) { game.follow(:breed) }
  }

  expect game.score() > 20_000_000
}
