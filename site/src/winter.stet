// How a winter's moss turns into next spring's lemmings.
import ./forage { Forage }

pub const nest_size = 6
pub const pair = 2

// A colony never falls below one pair, so every game lasts its ten winters.
pub type Colony = Int where it >= pair

// `colony` is the count in autumn, as the winter begins.
pub data Winter { colony: Colony, forage: Forage }

pub fn nests_for(colony: Colony) -> Int {
  claim (result - 1) * 6 < colony <= result * 6

  colony.ceil_div(nest_size)
}

pub fn Winter.nests(self) -> Int {
  // The claims below all count in nests, so they rest on this one.
  claim (result - 1) * 6 < @colony <= result * 6

  nests_for(@colony)
}

// The owls that were in the bag when the winter began.
pub fn Winter.owls(self) -> Int { @forage.packed.owls }

// Lemmings are short-lived. However the foraging goes, one pair in each nest sees the spring.
pub fn Winter.survivors(self) -> Colony {
  claim result == 2 * @nests() and result <= @colony

  @nests() * pair
}

// The young that see the spring, if the foraging ends as it stands.
pub fn Winter.young(self) -> Int { @nests() * @forage.held() }

// The colony in spring, if the foraging ends in a disaster before any more is stored.
pub fn Winter.colony_after_disaster(self) -> Colony { @survivors() + @nests() * @forage.stored }

// The colony in spring, if the foraging ends as it stands.
pub fn Winter.spring_colony(self) -> Colony {
  claim result
    == @nests() * (2 + if @forage.is_disaster() { @forage.stored } else { @forage.unspent() })

  // A disaster is never better than going home, and only stored moss lets a colony grow in one.
  claim result <= @nests() * (2 + @forage.gains.sum() - @forage.spent)
  claim if @forage.is_disaster() and @forage.stored == 0 { result <= @colony }

  // The moss that's counted as held is the moss that makes the young.
  claim result == @nests() * (2 + @forage.held())

  @survivors() + @young()
}

// The least moss with which the colony doesn't shrink.
pub fn Winter.moss_to_break_even(self) -> Int {
  claim @nests() * (2 + result - 1) < @colony <= @nests() * (2 + result)

  @colony.ceil_div(@nests()) - pair
}
