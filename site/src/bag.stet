// The bag, and the tokens that go in it.

// `food` is the moss that the token always gives. A cloudberry or a root may give more.
pub table Token | food: Int {
  sprig         | 1
  cushion       | 2
  tunnel        | 0
  owl           | 0
  cloudberry    | 1
  root          | 1
  larder        | 1
  snowdrift     | 1
}

pub fn Token.is_find(self) -> Bool { self is :cloudberry | :root | :larder | :snowdrift }

// Tokens of a kind are all alike, so a bag is nothing but its counts. The page lists these
// same counts, and there's no hidden pile that could come to differ from them.
pub data Bag {
  sprigs: Size,
  cushions: Size,
  tunnels: Size,
  owls: Size,
  cloudberries: Size = 0,
  roots: Size = 0,
  larders: Size = 0,
  snowdrifts: Size = 0,
}

pub fn Bag.count(self, token: Token) -> Size {
  match token {
    :sprig => @sprigs
    :cushion => @cushions
    :tunnel => @tunnels
    :owl => @owls
    :cloudberry => @cloudberries
    :root => @roots
    :larder => @larders
    :snowdrift => @snowdrifts
  }
}

pub fn Bag.finds(self) -> Int { @cloudberries + @roots + @larders + @snowdrifts }

pub fn Bag.total(self) -> Int { @sprigs + @cushions + @tunnels + @owls + @finds() }

pub fn Bag.has_moss(self) -> Bool { @sprigs + @cushions + @finds() > 0 }

// The tokens are numbered from 0, one kind after another, and a draw picks one of those numbers.
pub fn Bag.token_at(self, pick: Int) -> Token {
  claim if 0 <= pick < @total() { @count(result) > 0 }

  if pick < @first_pick(:cushion) { return :sprig }
  if pick < @first_pick(:tunnel) { return :cushion }
  if pick < @first_pick(:owl) { return :tunnel }
  if pick < @first_pick(:cloudberry) { return :owl }
  if pick < @first_pick(:root) { return :cloudberry }
  if pick < @first_pick(:larder) { return :root }
  if pick < @first_pick(:snowdrift) { return :larder }
  :snowdrift
}

pub fn Bag.remove_at(edit self, pick: Int) -> Token {
  require 0 <= pick < @total()
  claim result == old @token_at(pick)
  claim every token: Token { @count(token) == old @count(token) - Int(token == result) }

  token = @token_at(pick)
  @add(token, -1)
  token
}

pub fn Bag.add(edit self, token: Token, change: Int) {
  require @count(token) + change >= 0
  claim every kind: Token {
    @count(kind) == old @count(kind) + if kind == token { change } else { 0 }
  }

  match token {
    :sprig => @sprigs += change
    :cushion => @cushions += change
    :tunnel => @tunnels += change
    :owl => @owls += change
    :cloudberry => @cloudberries += change
    :root => @roots += change
    :larder => @larders += change
    :snowdrift => @snowdrifts += change
  }
}

// The counts are the true odds: each kind comes out for just as many picks as the bag lists.
pub proof fn counts_are_the_odds(bag: Bag, token: Token) {
  claim range_list(0, bag.total()).count(pick => bag.token_at(pick) == token) == bag.count(token)

  count_first_picks(bag, token, bag.total())
}

proof fn count_first_picks(bag: Bag, token: Token, picks: Int) {
  require 0 <= picks <= bag.total()
  claim range_list(0, picks).count(pick => bag.token_at(pick) == token)
    == min(max(picks - bag.first_pick(token), 0), bag.count(token))

  if picks > 0 { count_first_picks(bag, token, picks - 1) }
}

// The number of the first token of this kind.
pub fn Bag.first_pick(self, token: Token) -> Int {
  first_find = @sprigs + @cushions + @tunnels + @owls
  match token {
    :sprig => 0
    :cushion => @sprigs
    :tunnel => @sprigs + @cushions
    :owl => @sprigs + @cushions + @tunnels
    :cloudberry => first_find
    :root => first_find + @cloudberries
    :larder => first_find + @cloudberries + @roots
    :snowdrift => first_find + @cloudberries + @roots + @larders
  }
}
