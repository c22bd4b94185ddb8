import ./bag { Bag, Token }
import ./draw_helpers { after_drawing }

const packed = Bag {
  sprigs: 5,
  cushions: 3,
  tunnels: 1,
  owls: 4,
  cloudberries: 3,
  roots: 1,
  larders: 1,
}

fn winter_of(colony: Colony, tokens: [Token]) -> Winter {
  Winter { colony, forage: after_drawing(packed, tokens) }
}

expect [2, 6, 7, 18].map(colony => nests_for(colony)) == [1, 1, 2, 3]
expect [2, 5, 7, 18].map(colony => winter_of(colony, []).moss_to_break_even()) == [0, 3, 2, 4]

test "each moss feeds one young in every nest" {
  expect winter_of(20, []).spring_colony() == 8
  expect winter_of(20, [:sprig, :cushion, :owl, :owl]).spring_colony() == 20
}

test "a disaster loses all the young" {
  winter = winter_of(20, [:sprig, :cushion, :owl, :owl, :owl])
  expect winter.nests() * winter.forage.lost() == 12
  expect winter.young() == 0 and winter.spring_colony() == 8
}

test "a cloudberry gives more for each owl that's out, and a root for each tunnel" {
  winter = winter_of(18, [:cloudberry, :owl, :tunnel, :owl, :root, :cloudberry, :owl, :cloudberry])
  expect winter.forage.gains == [1, 0, 0, 0, 2, 3, 0, 5] and winter.spring_colony() == 39
}
