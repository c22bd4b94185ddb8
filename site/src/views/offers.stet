// The year's two finds, which are on offer in winter and spring. They stay after a purchase, so
// that nothing else comes under the pointer.
import icons { Icon }
import ../finds { Find }
import ../game { Game }
import ../session
import ./tokens { TokenFace, effect_of, title_of }

pub view Offers(current: Game) {
  live forage = current.winter.forage

  <div class="offers" class.open={current.can_buy()} role="group" aria-label="Finds on offer">
    // Each of these fits on one line of a phone, so that the buttons below never move.
    <p aria-live="polite">
      if @forage.bought is some(find) {
        "A {find.name} joins next winter's bag."
      } else if current.can_buy() {
        <b>"Buy one for {current.price()} moss."</b>
        if current.season == :winter {
          " Going home then gives {current.colony_after_buying()}."
        } else {
          " The colony would then be {current.colony_after_buying()}."
        }
      } else if current.season == :winter {
        "With {current.price()} moss, you can buy a find for later winters."
      } else if @forage.unspent() >= current.price() {
        // The gauge shows enough moss, but a disaster has taken it.
        "Lost moss can't buy a find."
      } else {
        "You bought no find this winter."
      }
    </p>
    for find in session.offers {
      <Offer find={find} is_open={current.can_buy()} is_bought={@forage.bought == find}/>
    }
  </div>
}

view Offer(find: Find, is_open: Bool, is_bought: Bool) {
  // Once it's bought it's only aria-disabled, so that it keeps the focus and a second Space doesn't
  // scroll the page.
  <button
    class="offer"
    class.bought={is_bought}
    disabled={not is_open and not is_bought}
    aria-disabled={is_bought}
    on.click={session.buy(find)}
  >
    <TokenFace token={find.token}/>
    <span>
      <strong>
        if is_open { "Buy a {find.name}" } else { {title_of(find.token)} }
        if is_bought { <Icon name={icons.check}/> }
      </strong>
      " "
      <small>{effect_of(find.token)}</small>
    </span>
  </button>
}
