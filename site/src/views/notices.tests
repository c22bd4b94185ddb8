import ../bag { Bag, Token }
import ../forage { Forage }

fn draw(edit now: Winter, token: Token, times: Int) {
  for _ in 0..times { now.forage.draw(now.forage.bag.first_pick(token)) }
}

fn winter_with(
  colony: Int = 18,
  sprigs: Size = 3,
  cushions: Size = 0,
  tunnels: Size = 0,
  owls: Size = 4,
) -> Winter {
  Winter { colony, forage: Forage(Bag { sprigs, cushions, tunnels, owls }) }
}

// Meets owls until one is a disaster, and returns how many came before it. It's none if they run
// out.
fn owls_survived(take now: Winter) -> Int? {
  for met in 0..now.forage.bag.owls {
    draw(edit now, :owl, 1)
    if now.forage.is_disaster() { return met }
  }

  none
}

fn counted(count: Int, noun: Str) -> Text { "{count} {noun}{if count == 1 { "" } else { "s" }}" }

// A game has at most ten tunnels.
test "the warning's words are true for any owls out and any tunnels, used or not" {
  for owls in 0..=15 {
    for out in 0..=min(2, owls) {
      for tunnels in 0..=10 {
        for canceled in 0..=min(tunnels, owls - out) {
          var now = winter_with(tunnels: 10, owls: owls)
          draw(edit now, :owl, out)
          draw(edit now, :tunnel, tunnels)
          draw(edit now, :owl, canceled)
          check_warning(
            now,
            "{counted(out, "owl")} out, {counted(tunnels - canceled, "unused tunnel")}.",
          )
        }
      }
    }
  }
}

fn check_warning(now: Winter, standing: Str) {
  (owls, tokens) = (now.forage.bag.owls, now.forage.bag.total())
  chance = (100.0 * F64(owls) / F64(max(tokens, 1))).round().to_fixed(0)
  expect warning_notice(now) == match owls_survived(now) {
    none => Notice {
      tone: :calm,
      headline: "All clear",
      detail: "{standing} Too few owls are left for a disaster.",
    }
    some(0) => Notice {
      tone: :tense,
      headline: "{owls} in {tokens} chance of disaster ({chance}%)",
      detail: "{standing} One more owl leaves you with 6 lemmings.",
    }
    some(spare) => Notice {
      tone: :calm,
      headline: "The next draw is safe",
      detail: "{standing} You can survive {counted(spare, "more owl")}.",
    }
  }
}

test "one more owl leaves the lemmings that the warning said it would" {
  for colony in List.filled_by(300, i => i + 2) + [20_000_003] {
    var now = winter_with(colony: colony)
    draw(edit now, :sprig, 2)
    draw(edit now, :owl, 2)
    said = warning_notice(now).detail
    draw(edit now, :owl, 1)
    expect said.ends_with(" One more owl leaves you with {now.spring_colony()} lemmings.")
  }
}

test "a nest that isn't full still keeps its pair" {
  var now = winter_with(colony: 34)
  draw(edit now, :owl, 2)
  expect warning_notice(now).detail
    == "2 owls out, 0 unused tunnels. One more owl leaves you with 12 lemmings."
}

test "the player is only sent home when both kinds of moss are gone" {
  (sprigs, cushions) = (each(0, 1), each(0, 1))
  detail = warning_notice(winter_with(sprigs: sprigs, cushions: cushions)).detail
  expect detail.ends_with(" There's no moss left, so go home.") == (sprigs + cushions == 0)
}

test "the spring's news tells a fall, a hold and a rise apart" {
  (moss, change, young) =
    each((1, "falls from 8 to 6", 2), (2, "holds at 8", 4), (3, "grows from 8 to 10", 6))
  var ended = winter_with(colony: 8)
  draw(edit ended, :sprig, moss)
  expect spring_notice(ended) == Notice {
    tone: :calm,
    headline: "The colony {change}",
    detail: "4 adults and {young} young see the spring.",
  }
}
