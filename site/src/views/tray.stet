// The tokens that have been drawn this winter, in order.
import ../bag { Token }
import ./tokens { TokenFace, title_of }

// The positions of the owls that were canceled, and of the tunnels that did it.
fn spent_positions(drawn: [Token]) -> Set<Int> {
  var spent = Set<Int>(), unused = Deque<Int>()
  for at, token in drawn {
    if token == :tunnel { unused.push_back(at) }
    if token == :owl and unused.pop_front() is some(tunnel) {
      spent.add(tunnel)
      spent.add(at)
    }
  }

  spent
}

table label_of(token: Token, is_spent: Bool) -> Str {
  :owl    | true => "Canceled owl"
  :tunnel | true => "Used tunnel"
  _       | _    => title_of(token)
}

pub view Tray(drawn: List<Token>) {
  live spent = spent_positions(drawn)

  <div class="tray">
    <Pouch key={drawn.size}/>
    if drawn.is_empty() {
      <p>
        "Few adults see the spring. Draw moss to feed the young, and go home before the third owl."
      </p>
    } else {
      <ol aria-label="Tokens drawn">
        for at, token in drawn key at {
          <li class.spent={@spent.has(at)} aria-label={label_of(token, @spent.has(at))}>
            <TokenFace token={token}/>
          </li>
        }
      </ol>
    }
  </div>
}

view Pouch() {
  <svg class="pouch" viewBox="0 0 64 68" aria-hidden="true">
    <path d="M23 20L15 5q9 4 12-1q6 5 11 0q4 5 11 1l-8 15z" fill="#b9583f"/>
    <path d="M23 20C8 30 2 44 5 55s51 13 54 0s-3-25-18-35z" fill="#a3452f"/>
    <path
      d="M7 48l6-6l6 6l6.5-6l6.5 6l6.5-6l6.5 6l6-6l6 6"
      fill="none"
      stroke="#f6e3c0"
      stroke-width="2.5"
    />
    <path
      d="M21 20h22m-4 0l5 12m-5-12l10 7"
      stroke="#f4c56b"
      stroke-width="3"
      stroke-linecap="round"
    />
  </svg>
}
