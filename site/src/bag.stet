// The bag, and the tokens that go in it.

// `food` is how many young the token feeds in each nest.
pub table Token | food: Int {
  sprig         | 1
  cushion       | 2
  tunnel        | 0
  owl           | 0
}

// Tokens of a kind are all alike, so a bag is nothing but its four counts. The page lists these
// same counts, and there's no hidden pile that could come to differ from them.
pub data Bag { sprigs: Size, cushions: Size, tunnels: Size, owls: Size }

pub fn Bag.count(self, token: Token) -> Size {
  match token {
    :sprig => @sprigs
    :cushion => @cushions
    :tunnel => @tunnels
    :owl => @owls
  }
}

pub fn Bag.total(self) -> Int { @sprigs + @cushions + @tunnels + @owls }

pub fn Bag.has_moss(self) -> Bool { @sprigs + @cushions > 0 }

// The tokens are numbered from 0, one kind after another, and a draw picks one of those numbers.
pub fn Bag.token_at(self, pick: Int) -> Token {
  claim if 0 <= pick < @total() { @count(result) > 0 }

  if pick < @sprigs { return :sprig }
  if pick < @sprigs + @cushions { return :cushion }
  if pick < @sprigs + @cushions + @tunnels { return :tunnel }
  :owl
}

pub fn Bag.remove_at(edit self, pick: Int) -> Token {
  require 0 <= pick < @total()
  claim result == old @token_at(pick)
  claim every token: Token { @count(token) == old @count(token) - Int(token == result) }

  token = @token_at(pick)
  match token {
    :sprig => @sprigs -= 1
    :cushion => @cushions -= 1
    :tunnel => @tunnels -= 1
    :owl => @owls -= 1
  }

  token
}

// The counts are the true odds: each kind comes out for just as many picks as the bag lists.
pub proof fn counts_are_the_odds(bag: Bag, token: Token) {
  claim range_list(0, bag.total()).count(pick => bag.token_at(pick) == token) == bag.count(token)

  count_first_picks(bag, token, bag.total())
}

proof fn count_first_picks(bag: Bag, token: Token, picks: Int) {
  require 0 <= picks <= bag.total()
  claim range_list(0, picks).count(pick => bag.token_at(pick) == token)
    == min(max(picks - bag.first_pick(token), 0), bag.count(token))

  if picks > 0 { count_first_picks(bag, token, picks - 1) }
}

// The number of the first token of this kind.
pub fn Bag.first_pick(self, token: Token) -> Int {
  match token {
    :sprig => 0
    :cushion => @sprigs
    :tunnel => @sprigs + @cushions
    :owl => @sprigs + @cushions + @tunnels
  }
}
