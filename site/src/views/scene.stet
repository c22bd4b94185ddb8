// A slice through the tundra. The owls in the sky are those in the bag, and the ones that are out
// stand on the snow. It's only an illustration, so it stops adding animals when it's full.
import ../game { Game }
import ../summer { Plan }
import ../winter { nests_for }
import ./animals { FlyingOwl, Lemming, StandingOwl, Young }

const most_owls = 40
const most_nests = 18
const most_young_per_nest = 9
const most_walkers = 24
const nests_in_row = 9

pub view Scene(current: Game, draft: Plan?) {
  <svg
    class="scene {current.season.name}"
    class.struck={current.season == :spring and current.winter.forage.is_disaster()}
    viewBox="0 0 800 260"
    preserveAspectRatio="xMidYMid slice"
    aria-hidden="true"
  >
    <Sky/>
    <Land/>
    match current.season {
      :winter | :spring => <WinterLife current={current}/>
      :summer | :over => <SummerLife current={current} draft={draft}/>
    }
  </svg>
}

// The nth of a run of points that fill a box evenly, however many of them are used.
fn scatter(n: Int, width: F64, height: F64) -> Text {
  (x, y) = (0.5 + F64(n) * 0.618034, 0.5 + F64(n) * 0.414214)
  "translate({(x - x.floor()) * width} {(y - y.floor()) * height})"
}

// Gives 0, 1, -1, 2, -2 and so on, to fill a row from its middle.
fn outward(n: Int) -> Int {
  if n % 2 == 1 { (n + 1) / 2 } else { -n / 2 }
}

view Sky() {
  <defs>
    <linearGradient id="sky" x2="0" y2="1">
      <stop class="zenith" offset="0"/>
      <stop class="horizon" offset="1"/>
    </linearGradient>
    <linearGradient id="aurora" x2="0" y2="1">
      <stop offset="0" stop-color="#9d7bff" stop-opacity="0.1"/>
      <stop offset="0.7" stop-color="#4ff0b0" stop-opacity="0.6"/>
    </linearGradient>
    <filter id="glow" y="-50%" height="200%"><feGaussianBlur stdDeviation="9"/></filter>
  </defs>
  <rect width="800" height="180" fill="url(#sky)"/>
  <g class="night">
    for n in 0..60 {
      <circle transform={scatter(n * n, 800.0, 130.0)} r={0.5 + F64(n % 3) * 0.3} fill="#fff"/>
    }
    <path
      d="M-20 60C120-20 230 70 400 20S680 30 820-20V30C690 90 560 30 410 72S130 30-20 100z"
      fill="url(#aurora)"
      filter="url(#glow)"
    />
  </g>
  <circle class="orb" cx="600" cy="46" r="17"/>
}

view Land() {
  <path
    class="peaks"
    d="M0 130l60-32l40 18l62-42l78 54l52-20l70 28l86-30l60 24l66-22l38 12l72-46l66 44l50-18V190H0z"
  />
  <path class="caps" d="M162 74l-28 19l18-3l9 10l9-11l20 4zM684 74l-30 19l20-3l8 11l10-12l20 4z"/>
  <path class="hills" d="M0 146C120 120 220 150 380 140S660 122 800 144V200H0z"/>
  <path class="ground" d="M0 160C140 146 260 156 400 154S680 146 800 158V260H0z"/>
  <path class="soil" d="M0 184C160 176 280 184 400 181S660 176 800 184V260H0z"/>
}

view WinterLife(current: Game) {
  forage = current.winter.forage

  <Flock owls={forage.bag.owls}/>
  for n in 0..forage.owls_out {
    <g class="landed" transform="translate({310 + 90 * n} 168)">
      <g class="swoop"><StandingOwl/></g>
    </g>
  }
  <Burrow
    nests={current.winter.nests()}
    tunnels={forage.packed.tunnels}
    young_per_nest={forage.held()}
  />
}

view SummerLife(current: Game, draft: Plan?) {
  colony = current.next_colony(draft)
  packed = current.next_bag(draft)

  if current.season == :summer { <Flock owls={packed.owls}/> }
  <g transform="translate(0 158)">
    for n in 0..45 {
      <g transform={scatter(n, 800.0, 18.0)}>
        <path d="M0 0v-6" stroke="#4c7a33"/>
        <circle cy="-7" r="2" fill={if n % 3 == 0 { "#e58ac8" } else { "#fff" }}/>
      </g>
    }
  </g>
  <Burrow nests={nests_for(colony)} tunnels={packed.tunnels} young_per_nest={0}/>
  <Exodus
    leavers={if current.season == :over { current.sent_away() } else { draft?.leavers() else 0 }}
  />
}

view Flock(owls: Int) {
  <g transform="translate(90 20)">
    for n in 0..min(owls, most_owls) {
      <g class="flying" transform="{scatter(n, 620.0, 90.0)} scale({0.9 - F64(n % 4) * 0.12})">
        <g class="glide" style.animation-delay="{n * -1300}ms"><FlyingOwl/></g>
      </g>
    }
  </g>
}

// One walker stands for three that leave.
view Exodus(leavers: Int) {
  for n in 0..min(leavers.ceil_div(3), most_walkers) {
    <g transform="translate({400 + 32 * outward(n)} {166 + n % 3 * 4}) scale(0.8)">
      <g class="hop" style.animation-delay="{n * -170}ms"><Lemming/></g>
    </g>
  }
}

view Burrow(nests: Int, tunnels: Int, young_per_nest: Int) {
  for n in 0..tunnels {
    <path class="passage" d="M{358 + 84 * outward(n)} 174q-8 14 0 30H400"/>
  }
  for n in 0..min(nests, most_nests) {
    <path class="passage" d="M400 204V{nest_y(n)}H{nest_x(n)}"/>
  }
  for n in 0..min(nests, most_nests) {
    <g
      class="nest"
      transform="translate({nest_x(n)} {nest_y(n)}) scale({if n % 3 == 1 { -1 } else { 1 }} 1)"
    >
      <rect
        x="-35"
        y="-16"
        width="70"
        height="31"
        rx="15.5"
        fill="#5c3d27"
        stroke="#8a5c36"
        stroke-width="2"
      />
      <path d="M-25 12h50" stroke="#8dbb58" stroke-width="4" stroke-linecap="round"/>
      <g transform="translate(-12 10)"><Lemming/></g>
      for at in 0..min(young_per_nest, most_young_per_nest) {
        <g transform="translate({11 + at % 3 * 8 - at / 3 * 2} {10 - at / 3 * 5})"><Young/></g>
      }
    </g>
  }
}

fn nest_x(n: Int) -> Int { 400 + 84 * outward(n % nests_in_row) }
fn nest_y(n: Int) -> Int { 204 + 36 * (n / nests_in_row) }
