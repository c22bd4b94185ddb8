// What's said about a finished game.
import ./census { Census }

pub table Rank | least_score: Int | title: Str {
  owl_food     | 0                | "Owl food"
  survivor     | 100              | "A stubborn few"
  settled      | 250              | "A name on the tundra"
  migration    | 500              | "The great migration"
  lemming_year | 850              | "A true lemming year"
  legend       | 2000             | "A legend of the north"
}

pub fn rank_for(score: Int) -> Rank {
  Rank.all.last_where(rank => rank.least_score <= score) else :owl_food
}

pub fn rank_above(score: Int) -> Rank? { Rank.all.first_where(rank => rank.least_score > score) }

// Tells of the winter with the most owls, and of the boom that bred them.
pub fn story_of(rows: [Census]) -> Text {
  worst = rows.min_by(row => (-row.owls, row.year)) else return ""
  boom = rows.first_where(row => row.year == worst.year - 1) else return ""
  spring = worst.spring else return ""
  cause = "The {boom.autumn} lemmings of winter {boom.year} brought {worst.owls} owls a year later."
  leavers = boom.plan?.leavers() else 0
  subject = if leavers > 0 {
    "You sent {leavers} away just before they came, and the rest"
  } else {
    "The colony stayed to face them, and"
  }

  "{cause} {subject} went from {worst.autumn} to {spring}."
}

// The spring counts as a row of bars, to paste into a message.
pub fn sparkline(rows: [Census]) -> Text {
  bars = ["▁", "▂", "▃", "▄", "▅", "▆", "▇", "█"]
  counts = rows.filter_map(row => row.spring)
  peak = counts.max() else return ""
  var line = ""
  for count in counts { line.add(bars[(count * bars.size - 1) / peak]) }
  line
}
