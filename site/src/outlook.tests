import ./forage { Forage }

// Plays out every order in which the tokens could come.
fn average_by_playing(now: Forage) -> F64 {
  if not now.bag.has_moss() or now.warning() is :risky(_, _) { return F64(now.moss()) }
  var total = 0.0
  for token in Token.all {
    if now.bag.count(token) == 0 { continue }
    var next = copy now
    next.draw(now.bag.first_pick(token))
    total += F64(now.bag.count(token)) * average_by_playing(next)
  }

  total / F64(now.bag.total())
}

test "the average is what playing every order gives" {
  packed = Bag { sprigs: 2, cushions: 1, tunnels: each(0..=3), owls: each(0..=6) }
  expect (safe_moss(packed) - average_by_playing(Forage(packed))).abs() < 1e-9
}
