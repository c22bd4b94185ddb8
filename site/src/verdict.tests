import ./summer { Plan }

fn counted(year: Int, autumn: Int, owls: Int, spring: Int, plan: Plan) -> Census {
  Census {
    year,
    autumn,
    owls,
    gathered: 0,
    find: none,
    spent: 0,
    lost: 0,
    held: 0,
    is_disaster: false,
    spring,
    plan,
  }
}

expect [2, 99, 100, 850].map(rank_for) == [:owl_food, :owl_food, :survivor, :lemming_year]
expect rank_above(100) == some(:settled) and rank_above(850) == some(:legend)
expect rank_for(1999).title == "A true lemming year"
expect rank_for(2000).title == "A legend of the north" and rank_above(2000) is none

test "the story ties the most owls to the colony of the year before" {
  var rows = [
    counted(1, 18, 4, 40, :breed), counted(2, 80, 5, 160, :dig), counted(3, 160, 12, 54, :dig),
  ]
  cause = "The 80 lemmings of winter 2 brought 12 owls a year later."
  expect story_of(rows) == "{cause} The colony stayed to face them, and went from 160 to 54."
  expect sparkline(rows) == "▂█▃"

  rows[1].plan = some(:send(100))
  rows[2].autumn = 60
  expect story_of(rows)
    == "{cause} You sent 100 away just before they came, and the rest went from 60 to 54."
}
