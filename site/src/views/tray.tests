test "each owl strikes out the earliest tunnel that's still unused" {
  spent = spent_positions([:owl, :tunnel, :tunnel, :sprig, :tunnel, :owl, :owl])
  expect spent == Set.of([1, 2, 5, 6])
}
