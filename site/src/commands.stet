// The keyboard. The session ignores whatever isn't allowed now, so every key is always listed.
import widgets/shortcuts { Command }
import ./session
import ./summer { usual_leavers }

pub type Order = draw | draw_while_safe | go_home | breed | dig | send | buy(offer: Int) | next

pub const all: List<Command<Order>> = [
  Command { id: :draw, label: "Draw", keys: "d" },
  Command { id: :draw_while_safe, label: "Draw while it's safe", keys: "s" },
  Command { id: :go_home, label: "Go home", keys: "h" },
  Command { id: :next, label: "Next season", keys: "n" },
  Command { id: :breed, label: "Breed", keys: "1" },
  Command { id: :dig, label: "Dig", keys: "2" },
  Command { id: :send, label: "Send some away", keys: "3" },
  Command { id: :buy(0), label: "Buy the first find", keys: "4" },
  Command { id: :buy(1), label: "Buy the second find", keys: "5" },
]

pub fn run(order: Order) {
  match order {
    :draw => session.draw()
    :draw_while_safe => session.draw_while_safe()
    :go_home => session.go_home()
    :breed => session.consider(:breed)
    :dig => session.consider(:dig)
    :send => session.consider(:send(usual_leavers(session.current.colony())))
    :buy(offer) => if session.offers.get(offer) is some(find) { session.buy(find) }
    :next if session.current.season == :spring => session.leave_spring()
    :next => session.follow_draft()
  }
}
