// The tokens that have been drawn this winter, in order.
import icons { Icon }
import ../bag { Token }
import ../forage { Forage }
import ./tokens { TokenFace, title_of }

// The positions of the owls that were canceled, and of the tunnels that did it.
fn crossed_out_positions(drawn: [Token]) -> Set<Int> {
  var crossed_out = Set<Int>(), unused = Deque<Int>()
  for at, token in drawn {
    if token == :tunnel { unused.push_back(at) }
    if token == :owl and unused.pop_front() is some(tunnel) {
      crossed_out.add(tunnel)
      crossed_out.add(at)
    }
  }

  crossed_out
}

// The positions of the owls that went back in the bag. A snowdrift takes the latest that's out.
fn returned_positions(drawn: [Token]) -> Set<Int> {
  crossed_out = crossed_out_positions(drawn)
  var returned = Set<Int>(), out = List<Int>()
  for at, token in drawn {
    if token == :owl and not crossed_out.has(at) { out.push(at) }
    if token == :snowdrift and out.pop() is some(owl) { returned.add(owl) }
  }

  returned
}

fn label_of(token: Token, gain: Int, is_crossed_out: Bool, is_returned: Bool) -> Text {
  match token {
    :owl if is_returned => "Returned owl"
    :owl if is_crossed_out => "Canceled owl"
    :tunnel if is_crossed_out => "Used tunnel"
    else => if token.is_find() { "{title_of(token)}, {gain} moss" } else { title_of(token) }
  }
}

// This has the draw's number, since a screen reader is silent unless the words change.
fn latest_draw(forage: Forage) -> Text {
  token = forage.drawn.last() else return ""
  loss = if forage.lost() > 0 { ", and have lost {forage.lost()}" } else { "" }
  "Draw {forage.drawn.size}: {title_of(token)}. You hold {forage.held()} moss{loss}."
}

pub view Tray(forage: Forage) {
  live crossed_out = crossed_out_positions(forage.drawn)
  live returned = returned_positions(forage.drawn)

  <div class="tray">
    <Pouch key={forage.drawn.size}/>
    if forage.drawn.is_empty() {
      <p>
        "Few adults see the spring. Draw moss to feed the young, and go home before the third owl."
      </p>
    } else {
      <ol aria-label="Tokens drawn">
        for at, token in forage.drawn key at {
          (gain, is_crossed_out, is_returned) =
            (forage.gains[at], @crossed_out.has(at), @returned.has(at))
          <li
            class.crossed-out={is_crossed_out}
            class.returned={is_returned}
            aria-label={label_of(token, gain, is_crossed_out, is_returned)}
          >
            <TokenFace token={token}/>
            if token.is_find() { <b>"+{gain}"</b> }
            if is_returned { <b><Icon name={icons.undo_2}/></b> }
          </li>
        }
      </ol>
    }
    <p class="sr-only" role="status">{latest_draw(forage)}</p>
  </div>
}

view Pouch() {
  <svg class="pouch" viewBox="0 0 64 68" aria-hidden="true">
    <path d="M23 20L15 5q9 4 12-1q6 5 11 0q4 5 11 1l-8 15z" fill="#b9583f"/>
    <path d="M23 20C8 30 2 44 5 55s51 13 54 0s-3-25-18-35z" fill="#a3452f"/>
    <path
      d="M7 48l6-6l6 6l6.5-6l6.5 6l6.5-6l6.5 6l6-6l6 6"
      fill="none"
      stroke="#f6e3c0"
      stroke-width="2.5"
    />
    <path
      d="M21 20h22m-4 0l5 12m-5-12l10 7"
      stroke="#f4c56b"
      stroke-width="3"
      stroke-linecap="round"
    />
  </svg>
}
