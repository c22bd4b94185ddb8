import ./forage { Forage }

// Plays out every order in which the tokens could come.
fn average_by_playing(now: Forage) -> F64 {
  if not now.bag.has_moss() or now.warning() is :risky(_, _) { return F64(now.unspent()) }
  var total = 0.0
  for token in Token.all {
    if now.bag.count(token) == 0 { continue }
    var next = copy now
    next.draw(now.bag.first_pick(token))
    total += F64(now.bag.count(token)) * average_by_playing(next)
  }

  total / F64(now.bag.total())
}

test "the average is what playing every order gives" {
  packed = Bag { sprigs: 2, cushions: 1, tunnels: each(0..=3), owls: each(0..=6) }
  expect (safe_moss(packed) - average_by_playing(Forage(packed))).abs() < 1e-9
}

test "the average with finds is what playing every order gives" {
  set_time_limit(120s)
  (cloudberries, roots, larders, snowdrifts) =
    each((2, 0, 0, 0), (0, 2, 0, 0), (0, 0, 1, 0), (0, 0, 0, 3), (1, 0, 0, 2), (1, 1, 1, 1))
  (tunnels, owls) = (each(0..=2), each(0, 1, 2, 3, 5))
  packed = Bag { sprigs: 1, cushions: 0, tunnels, owls, cloudberries, roots, larders, snowdrifts }
  expect (safe_moss(packed) - average_by_playing(Forage(packed))).abs() < 1e-9
}

test "each find adds its own amount to a second winter's average" {
  (find, average) =
    each((Token.cloudberry, "7.9"), (:root, "7.8"), (:larder, "7.5"), (:snowdrift, "7.8"))
  var packed = Bag { sprigs: 10, cushions: 3, tunnels: 2, owls: 5 }
  packed.add(find, 1)
  expect safe_moss(packed).to_fixed(1) == average
}
