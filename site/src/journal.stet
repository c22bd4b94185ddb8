// A game is kept as its seed and its moves, and is rebuilt by playing them again. So a reload can't
// take back a draw, and no saved text, however it was edited, can give a game that breaks a rule.
import json { Json }
import random
import ./finds { Find, offers_for }
import ./game { Game, Year }
import ./streams { draw_stream }
import ./summer { Plan }

pub const last_tundra = 9999

// The seed of a game's draws, which the player knows as the number of the tundra.
pub type Tundra = Int where 1 <= it <= last_tundra, "Choose a tundra from 1 to 9999."

pub type Move = draw | go_home | leave_spring | follow(Plan) | buy(Find)
pub Move is Json

pub data Journal { tundra: Tundra, moves: List<Move> = [] }
pub Journal is Json

pub fn Journal.replay(self) -> Game {
  var game = Game()
  for move in @moves {
    if is_allowed(move, game, @tundra) { make(move, edit game, @tundra) }
  }

  game
}

pub fn Journal.is_under_way(self) -> Bool {
  // There's something to give up from the first move until the tenth winter ends.
  claim result == (@moves.size > 0 and (@replay().year() < 10 or @replay().season == :winter))

  not @moves.is_empty() and not @replay().is_finished()
}

// A move that isn't allowed now, such as going home twice, is ignored.
pub fn Journal.add(edit self, move: Move) {
  claim @tundra == old @tundra
  claim if is_allowed(move, old @replay(), @tundra) {
    @moves == old @moves + [move]
  } else {
    @moves == old @moves
  }

  if is_allowed(move, @replay(), @tundra) { @moves.push(move) }
}

fn is_allowed(move: Move, game: Game, tundra: Tundra) -> Bool {
  // No move that the rules allow is refused.
  claim result == match (game.season, move) {
    (:winter, :draw) => game.winter.forage.bag.total() > 0
    (:winter, :buy(find)) | (:spring, :buy(find)) =>
      game.can_buy() and offers_for(tundra, game.year()).has(find)
    (:summer, :follow(:send(leavers))) => 1 <= leavers <= game.colony() - 2
    (:winter, :go_home) | (:spring, :leave_spring) | (:summer, :follow(_)) => true
    else => false
  }

  match move {
    :draw => game.can_draw()
    :go_home => game.season == :winter
    :leave_spring => game.season == :spring
    :follow(plan) => game.can_follow(plan)
    :buy(find) => game.can_buy() and offers_for(tundra, game.year()).has(find)
  }
}

fn make(move: Move, edit game: Game, tundra: Tundra) {
  proved require is_allowed(move, game, tundra)
  spec before = old game.winter.forage
  claim match move {
    :draw =>
      game.winter.forage.drawn == before.drawn + [before.bag.token_at(next_pick(old game, tundra))]
    :go_home => game.season == :spring and game.winter == old game.winter
    :leave_spring => game.season is :summer | :over and game.winter == old game.winter
    :follow(plan) => game.past == old game.past + [Year { winter: old game.winter, plan }]
    :buy(find) =>
      game.winter.forage.bought == find and next_pick(game, tundra) == next_pick(old game, tundra)
  }

  // Once a year has its find, no move of that year replaces it or spends any more.
  claim if before.bought is not none and move is not :follow(_) {
    game.winter.forage.bought == before.bought and game.winter.forage.spent == before.spent
  }

  // Once the tenth winter has ended, no move reopens the game or changes its score.
  claim if old game.year() == 10 and old game.season != :winter {
    game.year() == 10 and game.season != :winter and game.score() == old game.score()
  }

  match move {
    :draw => game.draw(next_pick(game, tundra))
    :go_home => game.go_home()
    :leave_spring => game.leave_spring()
    :follow(plan) => game.follow(plan)
    :buy(find) => game.buy(find)
  }
}

fn next_pick(game: Game, tundra: Tundra) -> Int {
  forage = game.winter.forage
  var rng = random.stream(tundra, draw_stream(game.year(), forage.drawn.size))
  rng.below(forage.bag.total())
}
