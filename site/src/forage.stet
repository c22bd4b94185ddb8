// One winter's foraging: the tokens drawn so far, and the warning before the next one.
import ./bag { Bag, Token }

pub const owls_for_disaster = 3

pub type Forage {
  // The bag as it was before the first draw.
  pub readonly packed: Bag,
  pub readonly bag: Bag,
  pub readonly drawn: List<Token> = [],
  // The owls that no tunnel canceled.
  pub readonly owls_out: Size = 0,
  pub readonly unused_tunnels: Size = 0,
}
  // The listed contents are exact, since every token is either in the bag or has been drawn.
  claim every token: Token {
    @bag.count(token) + @drawn.count(it => it == token) == @packed.count(token)
  }
  // Each tunnel that has been used has canceled just one owl.
  claim @packed.owls - @bag.owls - @owls_out == @packed.tunnels - @bag.tunnels - @unused_tunnels
  // The third owl is the last, and it never strikes while a tunnel is unused.
  claim @owls_out < 3 or (@owls_out == 3 and @unused_tunnels == 0)

pub fn Forage.new(packed: Bag) -> Forage { Forage { packed, bag: packed } }

pub fn Forage.is_disaster(self) -> Bool {
  // A disaster can be checked against the tokens on the table alone.
  claim result == (@drawn.count(it => it == :owl) == @drawn.count(it => it == :tunnel) + 3)

  @owls_out == owls_for_disaster
}

pub fn Forage.can_draw(self) -> Bool { not @is_disaster() and @bag.total() > 0 }

// The moss drawn so far, whether or not it gets home.
pub fn Forage.moss(self) -> Int {
  claim result == @drawn.count(it => it == :sprig) + 2 * @drawn.count(it => it == :cushion)

  @taken(:sprig) * Token.sprig.food + @taken(:cushion) * Token.cushion.food
}

pub fn Forage.used_tunnels(self) -> Int { @taken(:tunnel) - @unused_tunnels }

fn Forage.taken(self, token: Token) -> Int { @packed.count(token) - @bag.count(token) }

pub fn Forage.draw(edit self, pick: Int) {
  require @can_draw() and 0 <= pick < @bag.total()
  spec picked = old @bag.token_at(pick)
  claim @drawn == old @drawn + [picked] and @packed == old @packed
  claim @owls_out == old @owls_out + Int(picked == :owl and old @unused_tunnels == 0)

  token = @bag.remove_at(pick)
  @drawn.push(token)
  match token {
    :sprig | :cushion => {}
    :tunnel => @unused_tunnels += 1
    :owl if @unused_tunnels > 0 => @unused_tunnels -= 1
    :owl => @owls_out += 1
  }
}

// `clear` means that too few owls are left for a disaster this winter. `safe` means that the colony
// can meet `spare_owls` more without one. `risky` means that `fatal` of the `total` tokens are one.
pub type Warning = clear | safe(spare_owls: Int) | risky(fatal: Int, total: Int)

pub fn Forage.warning(self) -> Warning {
  spare_owls = owls_for_disaster - 1 - @owls_out + @unused_tunnels
  if @bag.owls <= spare_owls { return :clear }
  if spare_owls > 0 { return :safe(spare_owls) }
  :risky(@bag.owls, @bag.total())
}
