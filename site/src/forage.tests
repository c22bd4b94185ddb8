import ./draw_helpers { after_drawing, used_tunnels }

const full_bag = Bag { sprigs: 5, cushions: 2, tunnels: 2, owls: 4 }

test "a cushion is worth two sprigs" {
  forage = after_drawing(full_bag, [:sprig, :cushion, :owl, :cushion])
  expect forage.unspent() == 5
  expect forage.bag == Bag { sprigs: 4, cushions: 0, tunnels: 2, owls: 3 }
}

test "the third owl is a disaster, and ends the drawing" {
  expect not after_drawing(full_bag, [:owl, :owl]).is_disaster()
  forage = after_drawing(full_bag, [:owl, :sprig, :owl, :owl])
  expect forage.is_disaster() and not forage.can_draw()
}

test "a tunnel cancels the next owl, and only that one" {
  waiting = after_drawing(full_bag, [:owl, :owl, :tunnel])
  expect (waiting.owls_out, waiting.unused_tunnels, used_tunnels(waiting)) == (2, 1, 0)
  used = after_drawing(full_bag, [:owl, :owl, :tunnel, :owl])
  expect (used.owls_out, used.unused_tunnels, used_tunnels(used)) == (2, 0, 1)
  expect after_drawing(full_bag, [:owl, :owl, :tunnel, :owl, :owl]).is_disaster()
}

test "the warning counts the owls that are out and the tunnels that are unused" {
  expect after_drawing(full_bag, []).warning() == :safe(2)
  expect after_drawing(full_bag, [:owl]).warning() == :safe(1)
  expect after_drawing(full_bag, [:owl, :owl]).warning() == :risky(2, 11)
  expect after_drawing(full_bag, [:owl, :owl, :tunnel]).warning() == :safe(1)
  expect after_drawing(full_bag, [:owl, :owl, :tunnel, :owl]).warning() == :risky(1, 9)
  expect after_drawing(full_bag, [:tunnel]).warning() == :safe(3)
  expect after_drawing(full_bag, [:tunnel, :tunnel]).warning() == :clear
}

test "an empty bag can't be drawn from" {
  var forage = Forage(Bag { sprigs: 1, cushions: 0, tunnels: 0, owls: 0 })
  forage.draw(0)
  expect not forage.can_draw() and not forage.is_disaster()
}

const rich_bag = Bag { ..full_bag, cloudberries: 3, roots: 2, larders: 2, snowdrifts: 2 }

test "a root counts the tunnels drawn before it, used or not" {
  forage = after_drawing(rich_bag, [:root, :tunnel, :owl, :tunnel, :root])
  expect forage.gains == [1, 0, 0, 0, 3]
}

test "a larder stores the moss that's held, and later moss waits for another" {
  expect after_drawing(rich_bag, [:cushion, :larder, :sprig]).stored == 3
  expect after_drawing(rich_bag, [:cushion, :larder, :sprig, :larder]).stored == 5
}

test "an owl that went back doesn't feed a cloudberry, and can be canceled when it comes again" {
  forage = after_drawing(rich_bag, [:owl, :owl, :snowdrift, :cloudberry, :tunnel, :owl])
  expect (forage.unspent(), forage.owls_out, forage.unused_tunnels, forage.bag.owls) == (4, 1, 0, 2)
}
