// The game's history as plain rows, for the chart and the ledger.
import ./game { Game }
import ./summer { Plan }
import ./winter { Winter }

// `spring` is none while the winter lasts, and `plan` is none until its summer is over.
pub data Census {
  year: Int,
  autumn: Int,
  owls: Int,
  moss: Int,
  is_disaster: Bool,
  spring: Int?,
  plan: Plan?,
}

pub fn history(current: Game) -> List<Census> {
  var rows = List<Census>()
  for i, year in current.past {
    rows.push(Census { ..census_of(year.winter, i + 1), plan: year.plan })
  }

  latest = census_of(current.winter, current.year())
  rows.push(if current.season == :winter { Census { ..latest, spring: none } } else { latest })
  rows
}

fn census_of(counted: Winter, year: Int) -> Census {
  Census {
    year,
    autumn: counted.colony,
    owls: counted.owls(),
    moss: counted.forage.moss(),
    is_disaster: counted.forage.is_disaster(),
    spring: counted.spring_colony(),
    plan: none,
  }
}

pub fn Census.most_lemmings(self) -> Int { max(@autumn, @spring else 0) }
