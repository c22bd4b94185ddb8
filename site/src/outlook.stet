// How good a bag is, which is what a player needs to know to time a crash.
import ./bag { Bag, Token }
import ./forage { owls_for_disaster }

// The moss that a fresh bag gives on average, to a player who stops before the first risky draw.
//
// In a shuffled bag, the owls and tunnels cut the moss into runs, which on average are all the same
// length. So it's enough to know how many of those runs the player gets.
pub fn safe_moss(packed: Bag) -> F64 {
  moss = Token.all.sum(token => packed.count(token) * token.food)
  safe_runs(packed.owls, packed.tunnels) * F64(moss) / F64(packed.owls + packed.tunnels + 1)
}

fn safe_runs(owls: Int, tunnels: Int) -> F64 {
  // For each number of owls drawn, the chance of getting there with `tunnels_drawn` tunnels.
  var chances = List.filled(owls + 1, 0.0), runs = 0.0
  chances[0] = 1.0
  for tunnels_drawn in 0..=tunnels {
    for owls_drawn in 0..=owls {
      (owls_left, tunnels_left) = (owls - owls_drawn, tunnels - tunnels_drawn)
      is_risky = owls_left > 0 and owls_drawn - tunnels_drawn >= owls_for_disaster - 1
      chance = if is_risky { 0.0 } else { chances[owls_drawn] }
      runs += chance
      if owls_left == 0 { continue }

      owl_next = F64(owls_left) / F64(owls_left + tunnels_left)
      chances[owls_drawn + 1] += chance * owl_next
      chances[owls_drawn] = chance * (1.0 - owl_next)
    }
  }

  runs
}
