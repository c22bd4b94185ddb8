// Proofs that it makes no difference whether a find is bought just before going home or in spring.
import ./finds { Find }
import ./game { Game }

fn after_buying(take game: Game, find: Find) -> Game {
  if game.can_buy() { game.buy(find) }
  game
}

fn after_going_home(take game: Game) -> Game {
  if game.season == :winter { game.go_home() }
  game
}

pub proof fn going_home_keeps_the_offer(before: Game) {
  require before.season == :winter

  spec home = after_going_home(before)
  claim home.can_buy() == before.can_buy() and home.price() == before.price()
  claim home.colony_after_buying() == before.colony_after_buying()
}

pub proof fn buying_late_gives_the_same_game(before: Game, find: Find) {
  require before.season == :winter

  spec early = after_going_home(after_buying(before, find))
  spec late = after_buying(after_going_home(before), find)
  claim identical(late, early)
}
