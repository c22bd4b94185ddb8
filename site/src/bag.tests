test "every token has a number, and a kind that has run out has none" {
  bag = Bag { sprigs: 2, cushions: 0, tunnels: 1, owls: 3 }
  tokens = List.filled_by(bag.total(), pick => bag.token_at(pick))
  expect tokens == [:sprig, :sprig, :tunnel, :owl, :owl, :owl]
}

test "a draw takes out just the token that was picked" {
  var bag = Bag { sprigs: 0, cushions: 1, tunnels: 1, owls: 3 }
  expect bag.has_moss()
  expect bag.remove_at(0) == :cushion
  expect bag == Bag { sprigs: 0, cushions: 0, tunnels: 1, owls: 3 }
  expect not bag.has_moss()
}

test "the finds are numbered after the other tokens, and count as moss" {
  var bag = Bag {
    sprigs: 0,
    cushions: 0,
    tunnels: 1,
    owls: 1,
    cloudberries: 2,
    roots: 1,
    larders: 1,
    snowdrifts: 1,
  }

  var taken = List<Token>()
  while bag.has_moss() { taken.push(bag.remove_at(2)) }
  expect taken == [:cloudberry, :cloudberry, :root, :larder, :snowdrift] and bag.total() == 2
}
