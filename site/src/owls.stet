// The rule by which owl numbers follow the lemmings, a year behind.

pub const resident_owls = 4
pub const lemmings_per_owl = 10

// The owls in a winter's bag, given the size of the colony in the autumn a year before.
pub fn owls_after(colony: Int) -> Size {
  require colony >= 0

  resident_owls + colony / lemmings_per_owl
}

expect [0, 9, 10, 19, 254].map(colony => owls_after(colony)) == [4, 4, 5, 5, 29]
