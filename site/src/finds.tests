test "the six possible offers are about equally common each year, and none comes two years running" {
  year = each(1..=9)
  var times = Map<List<Find>, Int>()
  for tundra in 1..=6000 {
    offers = offers_for(tundra, year)
    expect offers.size == 2 and offers[0] != offers[1] and offers != offers_for(tundra, year + 1)
    times.get_or_insert(offers.sorted_by(find => Int(find)), 0) += 1
  }

  // This allows five standard deviations.
  expect times.size == 6 and times.all((_, count) => (count - 1000).abs() < 145)
}

// A saved purchase is only replayed if its find is on offer.
test "a tundra goes on making the offers that it always has" {
  initials =
    List.filled_by(9, i => offers_for(2, i + 1).map(find => find.name.first_bytes(1)).join(""))
  expect initials.join(" ") == "rs cl cs ls rl cr rs cl cs"
}
