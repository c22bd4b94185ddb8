// The game's history as plain rows, for the chart and the ledger.
import ./finds { Find }
import ./game { Game }
import ./summer { Plan }
import ./winter { Winter }

// `spring` is none while the winter lasts, and `plan` is none until its summer is over.
pub data Census {
  year: Int,
  autumn: Int,
  owls: Int,
  gathered: Int,
  find: Find?,
  spent: Int,
  lost: Int,
  held: Int,
  is_disaster: Bool,
  spring: Int?,
  plan: Plan?,
}

spec fn reports(row: Census, year: Int, played: Winter, has_ended: Bool, plan: Plan?) -> Bool {
  row.year == year
    and row.autumn == played.colony
    and row.owls == played.forage.packed.owls
    and row.gathered == played.forage.gains.sum()
    and row.find == played.forage.bought
    and row.spent == played.forage.spent
    and row.lost == played.forage.lost()
    and row.held == played.forage.held()
    and row.is_disaster == played.forage.is_disaster()
    and row.plan == plan
    and if has_ended { row.spring == played.spring_colony() } else { row.spring is none }
}

pub fn history(current: Game) -> List<Census> {
  claim result.size == current.past.size + 1
  claim every i, year in current.past { reports(result[i], i + 1, year.winter, true, year.plan) }
  claim reports(
    result[current.past.size],
    result.size,
    current.winter,
    current.season != :winter,
    none,
  )

  var rows = List<Census>()
  for i, year in current.past {
    rows.push(Census { ..census_of(year.winter, i + 1), plan: year.plan })
  }

  latest = census_of(current.winter, current.year())
  rows.push(if current.season == :winter { Census { ..latest, spring: none } } else { latest })
  rows
}

fn census_of(counted: Winter, year: Int) -> Census {
  Census {
    year,
    autumn: counted.colony,
    owls: counted.owls(),
    gathered: counted.forage.gathered,
    find: counted.forage.bought,
    spent: counted.forage.spent,
    lost: counted.forage.lost(),
    held: counted.forage.held(),
    is_disaster: counted.forage.is_disaster(),
    spring: counted.spring_colony(),
    plan: none,
  }
}

pub fn Census.most_lemmings(self) -> Int { max(@autumn, @spring else 0) }
