// The choice between two winters. Each plan changes the bag for the rest of the game.
import json { Json }
import ./bag { Bag }
import ./winter { Colony, pair }

pub type Plan = breed | dig | send(Int)
pub Plan is Json

pub fn Plan.suits(self, colony: Colony) -> Bool {
  match self {
    :breed | :dig => true
    :send(leavers) => 1 <= leavers <= colony - pair
  }
}

pub fn Plan.leavers(self) -> Int {
  claim self == :send(result) or (self is :breed | :dig and result == 0)

  if self is :send(leavers) { leavers } else { 0 }
}

pub fn Plan.colony_after(self, colony: Colony) -> Int {
  // Only breeding makes lemmings, and no plan loses any.
  claim result + @leavers() == if self == :breed { 2 * colony } else { colony }

  match self {
    :breed => colony * 2
    :dig => colony
    :send(leavers) => colony - leavers
  }
}

// The moss only grows back if at least half of the colony leaves.
pub fn Plan.rests_moss(self, colony: Colony) -> Bool { @leavers() * 2 >= colony }

pub fn Plan.bag_after(self, bag: Bag, colony: Colony) -> Bag {
  claim result
    == Bag { ..bag, sprigs: result.sprigs, cushions: result.cushions, tunnels: result.tunnels }
  claim result.sprigs == bag.sprigs - Int(self == :breed and bag.sprigs > 0)
  claim result.tunnels == bag.tunnels + Int(self == :dig)

  // A cushion grows if at least as many leave as stay.
  claim result.cushions == bag.cushions + Int(@leavers() >= colony - @leavers())

  match self {
    :breed => Bag { ..bag, sprigs: max(bag.sprigs - 1, 0) }
    :dig => Bag { ..bag, tunnels: bag.tunnels + 1 }
    :send(_) => Bag { ..bag, cushions: bag.cushions + Int(@rests_moss(colony)) }
  }
}

// The fewest that let the moss grow back, if the colony can spare them.
pub fn usual_leavers(colony: Colony) -> Int { min(colony.ceil_div(2), colony - pair) }
