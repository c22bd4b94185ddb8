import ./bag { Token }

test "a move that's out of turn isn't written down" {
  var journal = Journal { tundra: 1 }
  moves: List<Move> = [:follow(:dig), :go_home, :go_home, :draw, :leave_spring, :follow(:send(5))]
  for move in moves { journal.add(move) }
  expect journal.moves == [:go_home, :leave_spring]
}

test "any moves at all can be saved and replayed" (tundra: Tundra, moves: List<Move>) {
  var played = Journal { tundra }
  for move in moves { played.add(move) }
  forged = json.decode<Journal>(json.encode(Journal { tundra, moves }))
  expect forged.replay() == played.replay()
}

test "over many tundras, each token comes first about as often as the bag says" {
  var firsts = List<Token>()
  for tundra in 1..=1800 {
    firsts.extend(Journal { tundra, moves: [:draw] }.replay().winter.forage.drawn)
  }

  for token in Token.all {
    expected = 100 * Game().winter.forage.bag.count(token)
    expect (firsts.count(it => it == token) - expected).abs() < 50
  }
}
