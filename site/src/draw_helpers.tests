// Helpers for tests of the rules, which choose the tokens that come out of the bag.
import ./bag { Bag, Token }
import ./forage { Forage }

pub fn draw_tokens(edit forage: Forage, tokens: [Token]) {
  earlier = forage.drawn.size
  for token in tokens { forage.draw(forage.bag.first_pick(token)) }
  expect forage.drawn[earlier..] == tokens
}

pub fn after_drawing(packed: Bag, tokens: [Token]) -> Forage {
  var forage = Forage(packed)
  draw_tokens(edit forage, tokens)
  forage
}

pub fn used_tunnels(forage: Forage) -> Int {
  forage.drawn.count(token => token == :tunnel) - forage.unused_tunnels
}
