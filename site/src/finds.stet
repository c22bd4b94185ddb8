// The finds that moss can buy: which are on offer, and what they cost.
import json { Json }
import random
import ./bag { Token }
import ./streams { offers_stream }

pub table Find | token: Token {
  cloudberry   | :cloudberry
  root         | :root
  larder       | :larder
  snowdrift    | :snowdrift
}

pub Find is Json

// The token that joins the bag is the one that was bought.
claim every find: Find { find.token.name == find.name }

pub const first_price = 3
pub const price_step = 2

// The six ways to offer two different finds.
const possible_offers: List<List<Find>> = [
  [:cloudberry, :root], [:cloudberry, :larder], [:cloudberry, :snowdrift],
  [:root, :larder], [:root, :snowdrift], [:larder, :snowdrift],
]

// Each tundra goes round the possible offers in an order of its own.
pub fn offers_for(tundra: Int, year: Int) -> List<Find> {
  require year >= 1

  var rng = random.stream(tundra, offers_stream), order = copy possible_offers
  rng.shuffle(edit order)
  order[(year - 1) % order.size]
}
