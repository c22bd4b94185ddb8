test "all six pairs are about equally common in each year, and none comes two years running" {
  year = each(1..=9)
  var times = Map<List<Find>, Int>()
  for tundra in 1..=6000 {
    pair = pair_for(tundra, year)
    expect pair.size == 2 and pair[0] != pair[1] and pair != pair_for(tundra, year + 1)
    times.get_or_insert(pair.sorted_by(find => Int(find)), 0) += 1
  }

  // This allows five standard deviations.
  expect times.size == 6 and times.all((_, count) => (count - 1000).abs() < 145)
}

// A saved purchase is only replayed if its find is on offer.
test "a tundra goes on making the offers that it always has" {
  initials =
    List.filled_by(9, i => pair_for(2, i + 1).map(find => find.name.first_bytes(1)).join(""))
  expect initials.join(" ") == "rs cl cs ls rl cr rs cl cs"
}
