// How good a bag is, which is what a player needs to know to time a crash.
import ./bag { Bag, Token }
import ./forage { gain_from, owls_for_disaster }

// Only owls, tunnels and snowdrifts decide when the risk begins, and this is all that they've done.
data Standing { owls_out: Size = 0, canceled: Size = 0, tunnels: Size = 0, snowdrifts: Size = 0 }

// The moss that a fresh bag gives on average, to a player who stops before the first risky draw
// and buys nothing.
//
// Each token adds its own average, so it's enough to follow one of each kind.
pub fn safe_moss(packed: Bag) -> F64 {
  Token.all.sum(token => if token.food > 0 and packed.count(token) > 0 {
    F64(packed.count(token)) * average_gain(token, packed)
  } else {
    0.0
  })
}

// What one such token gives on average, counting nothing for the winters in which it isn't reached.
fn average_gain(followed: Token, packed: Bag) -> F64 {
  other_snowdrifts = packed.snowdrifts - Int(followed == :snowdrift)

  // The chance of getting to each standing with the followed token still in the bag.
  var chances = Map<Standing, F64>(), gain = 0.0
  chances[Standing {}] = 1.0
  while not chances.is_empty() {
    var later = Map<Standing, F64>()
    for now, chance in chances {
      owls = packed.owls - now.owls_out - now.canceled
      is_risky = owls > 0 and now.owls_out == owls_for_disaster - 1 and now.canceled == now.tunnels
      if is_risky { continue }

      (tunnels, snowdrifts) = (packed.tunnels - now.tunnels, other_snowdrifts - now.snowdrifts)
      share = chance / F64(1 + owls + tunnels + snowdrifts)
      gain += share * F64(gain_from(followed, now.owls_out, now.tunnels))
      for (token, count) in [
        (Token.owl, owls),
        (Token.tunnel, tunnels),
        (Token.snowdrift, snowdrifts),
      ] {
        if count > 0 {
          later.get_or_insert(now.after(token), 0.0) += share * F64(count)
        }
      }
    }

    chances = later
  }

  gain
}

fn Standing.after(self, token: Token) -> Standing {
  match token {
    :owl if @canceled < @tunnels => Standing { ..self, canceled: @canceled + 1 }
    :owl => Standing { ..self, owls_out: @owls_out + 1 }
    :tunnel => Standing { ..self, tunnels: @tunnels + 1 }
    :snowdrift => Standing { ..self, owls_out: max(@owls_out - 1, 0), snowdrifts: @snowdrifts + 1 }
    else => self
  }
}
