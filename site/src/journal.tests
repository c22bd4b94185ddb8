import ./bag { Token }

test "a move that's out of turn isn't written down" {
  var journal = Journal { tundra: 1 }
  moves: List<Move> = [:follow(:dig), :go_home, :go_home, :draw, :leave_spring, :follow(:send(5))]
  for move in moves { journal.add(move) }
  expect journal.moves == [:go_home, :leave_spring]
}

test "any moves at all can be saved and replayed" (tundra: Tundra, moves: List<Move>) {
  var played = Journal { tundra }
  for move in moves { played.add(move) }
  forged = json.decode<Journal>(json.encode(Journal { tundra, moves }))
  expect forged.replay() == played.replay()
}

test "over many tundras, each token comes first about as often as the bag says" {
  var firsts = List<Token>()
  for tundra in 1..=1800 {
    firsts.extend(Journal { tundra, moves: [:draw] }.replay().winter.forage.drawn)
  }

  for token in Token.all {
    expected = 100 * Game().winter.forage.bag.count(token)
    expect (firsts.count(it => it == token) - expected).abs() < 50
  }
}

// The game before each draw of all ten winters. The owls are left for last, so each winter is long.
fn every_turn() -> List<Game> {
  var turns = List<Game>(), game = Game()
  while game.season != :over {
    while game.can_draw() {
      turns.push(game)
      game.draw(0)
    }

    if game.season == :winter { game.go_home() }
    game.leave_spring()
    if game.can_follow(:dig) { game.follow(:dig) }
  }

  turns
}

const sampled_tundras = 1000

fn sample_picks(turn: Game) -> List<Int> {
  List.filled_by(sampled_tundras, i => next_pick(turn, i + 1))
}

test "every token is about as likely as any other, at each draw of each winter" {
  for turn in every_turn() {
    tokens = turn.winter.forage.bag.total()
    var times = List.filled(tokens, 0)
    for pick in sample_picks(turn) { times[pick] += 1 }

    // This allows five standard deviations.
    expected = F64(sampled_tundras) / F64(tokens)
    expect times.all(count => (F64(count) - expected).abs() < 5.0 * expected.sqrt())
  }
}

// For each tundra, -1 if the pick is in the bag's first half, 1 in its second, and 0 in the middle.
fn sample_sides(turn: Game) -> List<Int> {
  last_pick = turn.winter.forage.bag.total() - 1
  sample_picks(turn).map(pick => (2 * pick - last_pick).clamp(-1, 1))
}

test "no draw shares its luck with another, in the same winter or a different one" {
  set_time_limit(120s)
  sides = every_turn().map(sample_sides)
  for later, mine in sides {
    for other in sides[..later] {
      var agreement = 0
      for i, side in mine { agreement += side * other[i] }

      // Chance gives 0 with a standard deviation of 32, and shared luck gives nearly 1000.
      expect agreement.abs() < 160
    }
  }
}

test "no two tundras have the same luck" {
  turns = every_turn()
  var seen = Set<List<Int>>()
  for tundra in 1..=last_tundra { seen.add(turns[..12].map(turn => next_pick(turn, tundra))) }
  expect seen.size == last_tundra
}

// Saved games and friends' tundra numbers rely on these, which were recorded from the first
// version.
test "a tundra goes on giving the draws that it always has" {
  var moves = List<Move>()
  for _ in 0..10 {
    moves += List.filled(6, Move.draw) + [:go_home, :leave_spring, :follow(:dig)]
  }

  game = Journal { tundra: 404, moves }.replay()
  winters = game.past.map(year => year.winter) + [game.winter]
  initials = winters.map(it => it.forage.drawn.map(token => token.name.first_bytes(1)).join(""))
  expect initials.join(" ")
    == "sosccc scstso ostoos osstot stssts oststo ssooct ssttto ssctso ssotso"
}

fn make_if_allowed(move: Move, edit game: Game, tundra: Tundra) {
  if is_allowed(move, game, tundra) { make(move, edit game, tundra) }
}

// Takes a risk in each odd year, and follows each plan in turn. A player who buys does so as soon
// as they can, in two years of three.
fn bold_score(tundra: Tundra, buys: Bool) -> Int {
  var game = Game()
  for year in 1..=10 {
    purchase = Move.buy(offers_for(tundra, year)[year % 2])
    while game.has_free_draw() {
      make(:draw, edit game, tundra)
      if buys and year % 3 > 0 { make_if_allowed(purchase, edit game, tundra) }
    }

    if year % 2 == 1 { make_if_allowed(:draw, edit game, tundra) }
    plans: List<Plan> = [:send(game.winter.spring_colony() / 2 - 1), :dig, :breed]
    for move in [Move.go_home, :leave_spring, :follow(plans[year % 3]), :follow(:dig)] {
      make_if_allowed(move, edit game, tundra)
    }
  }

  game.score()
}

// These were recorded from the last version that had no finds.
test "a game with no purchase goes on giving the score that it always has" {
  scores = List.filled_by(1000, i => bold_score(i + 1, buys: false))
  expect scores[..8] == [194, 278, 149, 133, 133, 94, 43, 74] and scores.sum() == 169_669
}

// These were recorded from the last version in which nothing could be bought in spring.
test "a game whose purchases are all in winter goes on giving the score that it always has" {
  scores = List.filled_by(1000, i => bold_score(i + 1, buys: true))
  expect scores[..8] == [241, 270, 170, 169, 105, 221, 281, 117] and scores.sum() == 183_853
}

test "only a find that's on offer can be bought, once a winter and by a player who can pay" {
  find = Find.all[each(0..4)]
  is_offered = offers_for(2, 1).has(find)
  var journal = Journal { tundra: 2 }
  for draws in 0..=12 {
    var buyer = copy journal
    for _ in 0..2 { buyer.add(:buy(find)) }
    expect buyer.moves.size == draws + Int(is_offered and 4 <= draws < 12)
    journal.add(:draw)
  }
}

test "a purchase leaves the winter's coming draws alone" (tundra: Tundra) {
  var plain = Journal { tundra }, buyer = Journal { tundra }
  for _ in 0..18 {
    plain.add(:draw)
    for move in [Move.draw, :buy(offers_for(tundra, 1)[0])] { buyer.add(move) }
  }

  expect buyer.replay().winter.forage.drawn == plain.replay().winter.forage.drawn
}

test "buying in spring gives the same game as buying just before going home" (
  tundra: Tundra,
  years: List<(u8, Find, Plan)>,
) {
  var early = Journal { tundra }, late = Journal { tundra }
  for (draws, find, plan) in years {
    // A disaster leaves no going home to compare with.
    for _ in 0..draws {
      if not early.replay().has_free_draw() { break }
      early.add(:draw)
      late.add(:draw)
    }

    early.moves.extend([:buy(find), :go_home])
    late.moves.extend([:go_home, :buy(find)])
    expect late.replay() == early.replay()
    for move in [Move.leave_spring, :follow(plan), :follow(:dig)] {
      early.add(move)
      late.add(move)
    }
  }
}
