import ../bag { Bag }
import ../draw_helpers { used_tunnels }

test "each owl crosses out the earliest tunnel that's still unused" {
  crossed_out = crossed_out_positions([:owl, :tunnel, :tunnel, :sprig, :tunnel, :owl, :owl])
  expect crossed_out == Set.of([1, 2, 5, 6])
}

test "a snowdrift takes back the latest owl that's out, and never one that was canceled" {
  drawn: List<Token> = [:snowdrift, :owl, :owl, :tunnel, :owl, :snowdrift, :snowdrift, :snowdrift]
  expect returned_positions(drawn[..6]) == Set.of([2])
    and returned_positions(drawn) == Set.of([1, 2])
}

test "the tray's marks agree with the rules, in any winter" (picks: List<u8>) {
  var forage = Forage(Bag { sprigs: 1, cushions: 0, tunnels: 3, owls: 6, snowdrifts: 4 })
  for pick in picks {
    if forage.can_draw() { forage.draw(Int(pick) % forage.bag.total()) }
  }

  expect returned_positions(forage.drawn).size == forage.returned_owls
  expect crossed_out_positions(forage.drawn).size == 2 * used_tunnels(forage)
}
