const packed = Bag { sprigs: 5, cushions: 2, tunnels: 1, owls: 4 }

test "breeding doubles the colony and grazes a sprig away" {
  expect Plan.breed.colony_after(21) == 42
  expect Plan.breed.bag_after(packed, 21) == Bag { ..packed, sprigs: 4 }
}

test "digging adds a tunnel" {
  expect Plan.dig.colony_after(21) == 21
  expect Plan.dig.bag_after(packed, 21) == Bag { ..packed, tunnels: 2 }
}

test "a cushion grows only if at least half leave" {
  expect Plan.send(10).bag_after(packed, 21) == packed
  expect Plan.send(10).bag_after(packed, 20) == Bag { ..packed, cushions: 3 }
}

test "someone has to leave, and a pair has to stay" {
  expect [-1, 0, 1, 19, 20, 99].filter(leavers => Plan.send(leavers).suits(21)) == [1, 19]
  expect not Plan.send(1).suits(2)
}
