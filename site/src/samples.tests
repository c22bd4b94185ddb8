// Games for tests to start from. Those that are just a list of moves are on the eventful tundra.
import ./finds { offers_for }
import ./journal { Journal, Move, Tundra }
import ./summer { Plan }

// Its first winter's draws are owl, sprig, sprig, cushion, sprig, tunnel, owl, owl, sprig, sprig,
// cushion and owl.
pub const eventful_tundra = 2

pub fn draws(count: Size) -> List<Move> { List.filled(count, Move.draw) }

// So many years with nothing drawn, each of which ends with this plan.
fn idle_years(count: Size, plan: Plan) -> List<Move> {
  var moves = List<Move>()
  for _ in 0..count { moves.extend([:go_home, :leave_spring, :follow(plan)]) }
  moves
}

// Nothing has been drawn in these. The second has 33 lemmings, and the idle game ends with 2.
pub const first_winter: List<Move> = []
pub const second_winter = draws(11) + [:go_home, :leave_spring, :follow(:dig)]
pub const idle_last_winter = idle_years(9, :dig)
pub const fresh_winters: List<List<Move>> = [first_winter, second_winter, idle_last_winter]

pub const first_risk = draws(8)
pub const spring_with_nothing_drawn: List<Move> = [:go_home]
pub const spring_after_disaster = draws(12)
pub const idle_result = idle_last_winter + [:go_home, :leave_spring]

// A game under way, on each screen that has controls of its own.
pub const winter_with_no_moss = draws(1)
pub const winter_with_moss_to_spend = draws(4)
pub const spring_with_no_moss = winter_with_no_moss + [:go_home]
pub const spring_with_moss_to_spend = winter_with_moss_to_spend + [:go_home]
pub const first_summer = spring_with_no_moss + [:leave_spring]

pub const games_under_way: List<List<Move>> = [
  winter_with_no_moss,
  winter_with_moss_to_spend,
  spring_with_no_moss,
  spring_with_moss_to_spend,
  first_summer,
]

// Each finished game scores 5, with 3 lemmings sent away and 2 at home.
const last_winter = idle_years(1, :send(3)) + idle_years(8, :breed)
pub const last_spring = last_winter + [:go_home]
pub const last_spring_after_disaster = last_winter + draws(10)
pub const final_result = last_spring + [:leave_spring]

pub const finished_games: List<List<Move>> = [
  last_spring,
  last_spring_after_disaster,
  final_result,
  last_spring_after_disaster + [:leave_spring],
]

pub fn draw_while_free(edit played: Journal) {
  while played.replay().has_free_draw() { played.add(:draw) }
}

// Plays so many years without a risk. It digs in the first summers and breeds in the rest, and buys
// the first offer in the first winters.
fn boom(tundra: Tundra, years: Int, digs: Int, purchases: Int) -> Journal {
  var played = Journal { tundra }
  for year in 1..=years {
    draw_while_free(edit played)
    if year <= purchases { played.add(:buy(offers_for(tundra, year)[0])) }
    plan = if year <= digs { Plan.dig } else { Plan.breed }
    played.moves.extend([:go_home, :leave_spring, :follow(plan)])
  }

  played
}

// The ninth winter of a boom, with finds in the bag, a long run of safe draws and 1,792 lemmings.
pub fn late_boom() -> Journal { boom(95, years: 8, digs: 6, purchases: 4) }

// The last winter of a boom, with more owls than the picture has room for.
pub fn sky_full_of_owls() -> Journal { boom(7, years: 9, digs: 4, purchases: 0) }
