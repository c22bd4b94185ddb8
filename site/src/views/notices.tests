import ../bag { Bag, Token }
import ../draw_helpers { after_drawing, draw_tokens }
import ../forage { Forage }

fn draw(edit now: Winter, token: Token, times: Int) {
  draw_tokens(edit now.forage, List.filled(times, token))
}

fn winter_with(
  colony: Int = 18,
  sprigs: Size = 3,
  cushions: Size = 0,
  tunnels: Size = 0,
  owls: Size = 4,
) -> Winter {
  Winter { colony, forage: Forage(Bag { sprigs, cushions, tunnels, owls }) }
}

// Meets owls until one is a disaster, and returns how many came before it. It's none if they run
// out.
fn owls_survived(take now: Winter) -> Int? {
  for met in 0..now.forage.bag.owls {
    draw(edit now, :owl, 1)
    if now.forage.is_disaster() { return met }
  }

  none
}

fn counted(count: Int, noun: Str) -> Text { "{count} {noun}{if count == 1 { "" } else { "s" }}" }

// A game has at most ten tunnels.
test "the warning's words are true for any owls out and any tunnels, used or not" {
  for owls in 0..=15 {
    for out in 0..=min(2, owls) {
      for tunnels in 0..=10 {
        for canceled in 0..=min(tunnels, owls - out) {
          var now = winter_with(tunnels: 10, owls: owls)
          draw(edit now, :owl, out)
          draw(edit now, :tunnel, tunnels)
          draw(edit now, :owl, canceled)
          check_warning(
            now,
            "{counted(out, "owl")} out, {counted(tunnels - canceled, "unused tunnel")}.",
          )
        }
      }
    }
  }
}

fn check_warning(now: Winter, standing: Str) {
  (owls, tokens) = (now.forage.bag.owls, now.forage.bag.total())
  chance = (100.0 * F64(owls) / F64(max(tokens, 1))).round().to_fixed(0)
  expect warning_notice(now) == match owls_survived(now) {
    none => Notice {
      tone: :calm,
      headline: "All clear",
      detail: "{standing} Too few owls are left for a disaster.",
    }
    some(0) => Notice {
      tone: :tense,
      headline: "{owls} in {tokens} chance of disaster ({chance}%)",
      detail: "{standing} One more owl leaves you with 6 lemmings.",
    }
    some(spare) => Notice {
      tone: :calm,
      headline: "The next draw is safe",
      detail: "{standing} You can survive {counted(spare, "more owl")}.",
    }
  }
}

test "one more owl leaves the lemmings that the warning said it would" {
  for colony in List.filled_by(300, i => i + 2) + [20_000_003] {
    var now = winter_with(colony: colony)
    draw(edit now, :sprig, 2)
    draw(edit now, :owl, 2)
    said = warning_notice(now).detail
    draw(edit now, :owl, 1)
    expect said.ends_with(" One more owl leaves you with {now.spring_colony()} lemmings.")
  }
}

test "a nest that isn't full still keeps its pair" {
  var now = winter_with(colony: 34)
  draw(edit now, :owl, 2)
  expect warning_notice(now).detail
    == "2 owls out, 0 unused tunnels. One more owl leaves you with 12 lemmings."
}

test "the player is only sent home when both kinds of moss are gone" {
  (sprigs, cushions) = (each(0, 1), each(0, 1))
  detail = warning_notice(winter_with(sprigs: sprigs, cushions: cushions)).detail
  expect detail.ends_with(" There's no moss left, so go home.") == (sprigs + cushions == 0)
}

test "the spring's news tells a fall, a hold and a rise apart" {
  (moss, change, young) =
    each((1, "falls from 8 to 6", 2), (2, "holds at 8", 4), (3, "grows from 8 to 10", 6))
  var ended = winter_with(colony: 8)
  draw(edit ended, :sprig, moss)
  expect spring_notice(ended) == Notice {
    tone: :calm,
    headline: "The colony {change}",
    detail: "4 adults and {young} young see the spring.",
  }
}

fn later_winter(packed: Bag, tokens: [Token]) -> Winter {
  Winter { colony: 18, forage: after_drawing(packed, tokens) }
}

const later_bag = Bag { sprigs: 10, cushions: 3, tunnels: 1, owls: 5 }

test "the warning and the news of a disaster count the stored moss" {
  var now = later_winter(Bag { ..later_bag, larders: 1 }, [
    :cushion, :cushion, :larder, :cushion, :owl, :owl,
  ])
  expect (now.forage.unspent(), now.forage.stored, now.spring_colony()) == (7, 5, 27)
  expect warning_notice(now).detail.ends_with(" One more owl leaves you with 21 lemmings.")
  draw(edit now, :owl, 1)
  expect spring_notice(now).detail
    == "5 stored moss saves 15 young, and the colony grows from 18 to 21."
}

test "a snowdrift puts an owl back, and the warning counts it in the bag" {
  var now = later_winter(Bag { ..later_bag, snowdrifts: 1 }, [:owl, :owl])
  expect warning_notice(now).headline.starts_with("3 in 18 ")
  draw(edit now, :snowdrift, 1)
  forage = now.forage
  expect (forage.unspent(), forage.owls_out, forage.bag.owls, forage.bag.total()) == (1, 1, 4, 18)
  expect warning_notice(now).headline == "The next draw is safe"
  draw(edit now, :owl, 1)
  expect warning_notice(now).headline.starts_with("3 in 17 ")
}

test "a snowdrift never returns a canceled owl" {
  now = later_winter(Bag { ..later_bag, snowdrifts: 1 }, [:tunnel, :owl, :snowdrift])
  expect (now.forage.unspent(), now.forage.bag.owls, now.forage.bag.total()) == (1, 4, 17)
  expect warning_notice(now).detail.ends_with(" You can survive 2 more owls.")
}

test "a find counts as moss that's left in the bag" {
  find = each(Token.cloudberry, :root, :larder, :snowdrift)
  var packed = Bag { ..later_bag, sprigs: 0, cushions: 0 }
  packed.add(find, 1)
  expect not warning_notice(later_winter(packed, [])).detail.contains("no moss left")
  expect warning_notice(later_winter(packed, [find])).detail.contains("no moss left")
}
