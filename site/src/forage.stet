// One winter's foraging: the tokens drawn so far, and the warning before the next one.
//
// All moss that's *gathered* is either *spent* on a find, *lost* in a disaster or *held*. What's
// held as the winter ends feeds the young, and the *stored* part of it is safe from a disaster.
import ./bag { Bag, Token }
import ./finds { Find }

pub const owls_for_disaster = 3
pub const cloudberry_moss_per_owl = 2

pub type Forage {
  // The bag as it was before the first draw.
  pub readonly packed: Bag,
  pub readonly bag: Bag,
  // An owl that went back in the bag stays on this list, and is added again if it's drawn again.
  pub readonly drawn: List<Token> = [],
  // The moss that each drawn token gave.
  pub readonly gains: List<Size> = [],
  // Their sum. It's kept as a running total, so that a draw can be proved not to overflow.
  pub readonly gathered: Int = 0,
  // The owls that no tunnel canceled, and no snowdrift put back.
  pub readonly owls_out: Size = 0,
  pub readonly returned_owls: Size = 0,
  pub readonly unused_tunnels: Size = 0,
  // The part of the held moss that's safe from a disaster.
  pub readonly stored: Size = 0,
  // The find that has been bought for next winter's bag, and the moss that it cost.
  pub readonly bought: Find? = none,
  pub readonly spent: Size = 0,
}
  // The listed contents are exact, since every token is either in the bag or has been drawn.
  claim every token: Token {
    @bag.count(token) + @drawn.count(it => it == token)
      == @packed.count(token) + if token == :owl { @returned_owls } else { 0 }
  }
  claim @bag.total() + @drawn.size == @packed.total() + @returned_owls
  claim @returned_owls <= @packed.snowdrifts - @bag.snowdrifts
  claim @gains.size == @drawn.size
  claim @gathered == @gains.sum()
  // Without a cloudberry or a root, the moss can be counted from the tokens in any order.
  claim if @bag.cloudberries == @packed.cloudberries and @bag.roots == @packed.roots {
    @gains.sum()
      == @drawn.count(it => it == :sprig)
        + 2 * @drawn.count(it => it == :cushion)
        + @drawn.count(it => it == :larder)
        + @drawn.count(it => it == :snowdrift)
  }
  // No moss is spent or stored that wasn't gathered, and none is both.
  claim @spent + @stored <= @gains.sum()
  // Only a purchase spends moss, and only a larder stores it.
  claim if @bought is none { @spent == 0 }
  claim if @bag.larders == @packed.larders { @stored == 0 }
  // Each tunnel that has been used has canceled just one owl.
  claim @packed.owls - @bag.owls - @owls_out == @packed.tunnels - @bag.tunnels - @unused_tunnels
  // The third owl is the last, and it never strikes while a tunnel is unused.
  claim @owls_out < 3 or (@owls_out == 3 and @unused_tunnels == 0)

pub fn Forage.new(packed: Bag) -> Forage { Forage { packed, bag: packed } }

pub fn Forage.is_disaster(self) -> Bool {
  // A disaster can be checked against the tokens on the table alone.
  spec owls_on_table = @drawn.count(it => it == :owl) - @returned_owls
  claim result == (owls_on_table == @drawn.count(it => it == :tunnel) + 3)

  @owls_out == owls_for_disaster
}

pub fn Forage.can_draw(self) -> Bool { not @is_disaster() and @bag.total() > 0 }

// The moss that's held or lost. The gauge shows this, so that a disaster's cost stays in sight.
pub fn Forage.unspent(self) -> Int { @gathered - @spent }

pub fn Forage.lost(self) -> Int {
  // Only a disaster loses moss, and it never loses what's stored.
  claim 0 <= result <= @gains.sum() - @spent - @stored
  claim if not @is_disaster() { result == 0 }

  if @is_disaster() { @unspent() - @stored } else { 0 }
}

// The moss that feeds the young, if the foraging ends as it stands.
pub fn Forage.held(self) -> Int {
  // Every moss that's gathered is spent, lost in a disaster or held, and only one.
  claim @spent + @lost() + result == @gains.sum() and result >= @stored

  if @is_disaster() { @stored } else { @unspent() }
}

// The moss that a token gives, if it's drawn at such a moment.
pub fn gain_from(token: Token, owls_out: Size, tunnels_drawn: Size) -> Size {
  match token {
    :cloudberry => token.food + cloudberry_moss_per_owl * owls_out
    :root => token.food + tunnels_drawn
    else => token.food
  }
}

pub fn Forage.draw(edit self, pick: Int) {
  require @can_draw() and 0 <= pick < @bag.total()
  spec picked = old @bag.token_at(pick)
  claim @drawn == old @drawn + [picked] and @packed == old @packed
  spec returned = Int(picked == :snowdrift and old @owls_out > 0)
  claim @owls_out == old @owls_out + Int(picked == :owl and old @unused_tunnels == 0) - returned
  claim @returned_owls == old @returned_owls + returned
  claim @unspent()
    == old @unspent() + match picked {
      :tunnel | :owl => 0
      :sprig | :larder | :snowdrift => 1
      :cushion => 2
      :cloudberry => 1 + 2 * old @owls_out
      :root => 1 + old @drawn.count(it => it == :tunnel)
    }

  claim @stored == if picked == :larder { @unspent() } else { old @stored }
  claim @bought == old @bought and @spent == old @spent

  tunnels_drawn = @packed.tunnels - @bag.tunnels
  token = @bag.remove_at(pick)
  @drawn.push(token)
  gain = gain_from(token, @owls_out, tunnels_drawn)
  @gains.push(gain)
  @gathered += gain
  match token {
    :sprig | :cushion | :cloudberry | :root => {}
    :tunnel => @unused_tunnels += 1
    :owl if @unused_tunnels > 0 => @unused_tunnels -= 1
    :owl => @owls_out += 1
    :larder => @stored = @gathered - @spent
    :snowdrift => if @owls_out > 0 {
      @owls_out -= 1
      @returned_owls += 1
      @bag.add(:owl, 1)
    }
  }
}

pub fn Forage.buy(edit self, find: Find, price: Size) {
  proved require @bought is none and price <= @held()
  claim identical(self, Forage { ..old self, bought: find, spent: price, stored: @stored })

  // Stored moss is only spent when there's no other, and a disaster leaves no other.
  spec unstored = if old @is_disaster() { 0 } else { old @unspent() - old @stored }
  claim @stored == old @stored - max(price - unstored, 0)

  @stored = min(@stored, @held() - price)
  @bought = find
  @spent = price
}

// `clear` means that too few owls are left for a disaster this winter. `safe` means that the colony
// can meet `spare_owls` more without one. `risky` means that `fatal` of the `total` tokens are one.
pub type Warning = clear | safe(spare_owls: Int) | risky(fatal: Int, total: Int)

pub fn Forage.warning(self) -> Warning {
  spare_owls = owls_for_disaster - 1 - @owls_out + @unused_tunnels
  if @bag.owls <= spare_owls { return :clear }
  if spare_owls > 0 { return :safe(spare_owls) }
  :risky(@bag.owls, @bag.total())
}
