// Proofs that the warning tells the truth. None of them repeats its formula. Each compares what it
// says with what a draw then does. `every_draw_returns` shows that they pass over no draw, up to a
// billion tokens and a billion moss. Beyond that, they still hold for any draw that returns.
import ./bag { counts_are_the_odds }
import ./forage { Forage }
import ./winter { Winter }

fn after_draw(take forage: Forage, pick: Int) -> Forage {
  if forage.can_draw() and 0 <= pick < forage.bag.total() { forage.draw(pick) }
  forage
}

const billion = 1_000_000_000

spec fn is_within_a_billion(forage: Forage) -> Bool {
  forage.packed.total() <= billion and forage.gains.sum() - forage.spent <= billion
}

// No draw panics, overflows or runs forever, and nor does the warning before it or after it.
pub proof fn every_draw_returns(before: Forage, pick: Int) {
  require is_within_a_billion(before)
  claim before.can_draw() returns _ and before.warning() returns _
  claim after_draw(before, pick) returns _
  claim if after_draw(before, pick) returns after {
    after.warning() returns _ and after.is_disaster() returns _
  }
}

// Nor does working out the colony that a disaster leaves, before it or after it. Stored moss feeds
// every nest, so with any of that the colony needs a limit too.
pub proof fn every_disaster_is_counted(before: Winter, pick: Int) {
  require is_within_a_billion(before.forage)
  require before.colony <= billion or before.forage.stored == 0
  claim before.colony_after_disaster() returns _
  claim if after_draw(before.forage, pick) returns forage and forage.is_disaster() {
    Winter { ..before, forage }.spring_colony() returns _
  }
}

pub proof fn no_disaster_comes_unannounced(before: Forage, pick: Int) {
  require before.can_draw()
  claim if after_draw(before, pick) returns after {
    if after.is_disaster() { before.warning() is :risky(_, _) }
  }
}

// With the proof above, this means that no run of draws can end in disaster after an all clear.
pub proof fn all_clear_lasts(before: Forage, pick: Int) {
  require before.can_draw() and before.warning() == :clear
  claim if after_draw(before, pick) returns after { after.warning() == :clear }
}

// The number of spare owls falls by one with each owl, and the risk begins just as it runs out.
pub proof fn spare_owls_count_down(before: Forage, pick: Int, spare: Int) {
  require before.can_draw() and before.warning() == :safe(spare)
  require 0 <= pick < before.bag.total() and before.bag.token_at(pick) == :owl
  claim if after_draw(before, pick) returns after {
    match after.warning() {
      :clear => false
      :safe(left) => left == spare - 1 and left > 0
      :risky(_, _) => spare == 1
    }
  }
}

// Moss leaves the number of spare owls alone. A tunnel adds one, and so does an owl that goes back.
pub proof fn only_a_tunnel_or_a_snowdrift_adds_a_spare_owl(before: Forage, pick: Int, spare: Int) {
  require before.can_draw() and before.warning() == :safe(spare)
  require 0 <= pick < before.bag.total()

  spec picked = before.bag.token_at(pick)
  spec returned = Int(picked == :snowdrift and before.owls_out > 0)
  claim if after_draw(before, pick) returns after {
    match picked {
      :owl => true
      :tunnel => after.warning() == :safe(spare + 1) or after.warning() == :clear
      else => after.warning() == :safe(spare + returned)
    }
  }
}

// These are the lemmings that the warning says one more owl would leave.
pub proof fn a_disaster_leaves_what_was_said(before: Winter, pick: Int) {
  claim if after_draw(before.forage, pick) returns forage and forage.is_disaster() {
    if before.colony_after_disaster() returns said {
      Winter { ..before, forage }.spring_colony() == said
    }
  }
}

pub proof fn stated_odds_are_exact(before: Forage, fatal: Int, total: Int) {
  require before.can_draw() and before.warning() == :risky(fatal, total)
  claim fatal > 0 and total == before.bag.total()
  claim fatal == range_list(0, total).count(pick => before.bag.token_at(pick) == :owl)
  claim every pick in 0..total {
    if after_draw(before, pick) returns after {
      after.is_disaster() == (before.bag.token_at(pick) == :owl)
    }
  }

  counts_are_the_odds(before.bag, :owl)
}
