// The faces of the tokens.
import ../bag { Token }

pub table title_of(token: Token) -> Str {
  :sprig      => "Moss sprig"
  :cushion    => "Moss cushion"
  :tunnel     => "Tunnel"
  :owl        => "Owl"
  :cloudberry => "Cloudberry"
  :root       => "Root"
  :larder     => "Larder"
  :snowdrift  => "Snowdrift"
}

pub table effect_of(token: Token) -> Str {
  :sprig      => "1 moss"
  :cushion    => "2 moss"
  :tunnel     => "Cancels the next owl"
  :owl        => "The third is a disaster"
  :cloudberry => "1 moss, and 2 more for each owl out"
  :root       => "1 moss, and 1 more per tunnel drawn"
  :larder     => "1 moss, and stores all, safe from disaster"
  :snowdrift  => "1 moss, and puts an owl back in the bag"
}

// Its size is the CSS variable --token-size.
pub view TokenFace(token: Token) {
  <svg viewBox="-24 -24 48 48" aria-hidden="true">
    match token {
      :sprig => <Sprig/>
      :cushion => <Cushion/>
      :tunnel => <Tunnel/>
      :owl => <Owl/>
      :cloudberry => <Cloudberry/>
      :root => <Root/>
      :larder => <Larder/>
      :snowdrift => <Snowdrift/>
    }
  </svg>
}

view Sprig() {
  <circle r="22.5" fill="#c2e58e" stroke="#6f9f3f" stroke-width="3"/>
  <path
    d="M0 15V-15M0 10l-10-7M0 10l10-7M0 2l-8-6.5M0 2l8-6.5M0-6l-5.5-5M0-6l5.5-5"
    fill="none"
    stroke="#33611f"
    stroke-width="3"
    stroke-linecap="round"
  />
}

view Cushion() {
  <circle r="22.5" fill="#1f6b47" stroke="#58bd83" stroke-width="3"/>
  <path
    d="M-12 11a6 6 0 0 1-2-11a7 7 0 0 1 7-9a8 8 0 0 1 14 0a7 7 0 0 1 7 9a6 6 0 0 1-2 11z"
    fill="#c2e58e"
  />
  <path
    d="M-4-3a4 4 0 1 1 7 2.5l-7 7h8.5"
    fill="none"
    stroke="#174f35"
    stroke-width="2.6"
    stroke-linecap="round"
    stroke-linejoin="round"
  />
}

view Tunnel() {
  <circle r="22.5" fill="#dcb088" stroke="#96663c" stroke-width="3"/>
  <path d="M-14 11V0a14 14 0 0 1 28 0v11z" fill="#8a5a33"/>
  <path d="M-8.5 11V1a8.5 8.5 0 0 1 17 0v10z" fill="#2c1a0e"/>
}

view Owl() {
  <circle r="22.5" fill="#f7f5ff" stroke="#9c8ee8" stroke-width="3"/>
  <circle cx="-8" cy="-1" r="4.6" fill="#1b1830" stroke="#ffc933" stroke-width="3"/>
  <circle cx="8" cy="-1" r="4.6" fill="#1b1830" stroke="#ffc933" stroke-width="3"/>
  <path d="M-16-9l13 4M16-9l-13 4" stroke="#3d3666" stroke-width="2.6" stroke-linecap="round"/>
  <path d="M-3 5h6l-3 8z" fill="#1b1830"/>
  <path d="M-8-15l2 2l2-2M4-15l2 2l2-2M-2-12l2 2l2-2" fill="none" stroke="#9c8ee8"/>
}

view Cloudberry() {
  <circle r="22.5" fill="#7a2f2a" stroke="#ff9d4d" stroke-width="3"/>
  <path d="M0 8L-14 7l5 7l6-1l3 5l3-5l6 1l5-7z" fill="#8fc65a"/>
  <g fill="#ffb347" stroke="#c9601c" stroke-width="1.3">
    <circle cx="-4.5" cy="-9.5" r="5"/>
    <circle cx="4.5" cy="-9.5" r="5"/>
    <circle cx="-8.5" cy="-2" r="5"/>
    <circle cx="8.5" cy="-2" r="5"/>
    <circle cx="-4.5" cy="5" r="5"/>
    <circle cx="4.5" cy="5" r="5"/>
    <circle cy="-2" r="5" fill="#ffd27a"/>
  </g>
}

view Root() {
  <circle r="22.5" fill="#5b2f5e" stroke="#dc8fd0" stroke-width="3"/>
  <g fill="none" stroke-linecap="round">
    <path d="M0-8v-9M0-8l-6-7M0-8l6-7" stroke="#a5d66a" stroke-width="2.6"/>
    <path d="M-5 1l-7 3l-2 4M5 3l6 2l2 5M-2 9l-5 4" stroke="#f6e3c0" stroke-width="1.8"/>
  </g>
  <path d="M-7-4C-7-11 7-11 7-4C7 4 3 9 2 18C-2 11-7 4-7-4z" fill="#f6e3c0"/>
}

view Larder() {
  <circle r="22.5" fill="#ffe08a" stroke="#c99a1e" stroke-width="3"/>
  <path d="M-11-4a5 5 0 0 1 4-7a7 7 0 0 1 14 0a5 5 0 0 1 4 7z" fill="#3f8f4a"/>
  <path d="M-14-4h28l-4 18h-20z" fill="#8a5a33"/>
  <path d="M-12 2h24M-11 8h22M-4-4l1 18M4-4l-1 18" stroke="#dcb088" stroke-width="1.3"/>
  <path d="M-14-4h28" stroke="#5c3d27" stroke-width="3.5" stroke-linecap="round"/>
}

view Snowdrift() {
  <circle r="22.5" fill="#25609f" stroke="#8fd0ff" stroke-width="3"/>
  <path d="M-20 7C-10 7-6-6 6-4C1 1 8 8 20 6A21 21 0 0 1-20 7z" fill="#fff"/>
  <path
    d="M-8-16v10M-12.3-13.5l8.6 5M-12.3-8.5l8.6-5M6-11h.1M13-5h.1"
    stroke="#fff"
    stroke-width="1.8"
    stroke-linecap="round"
  />
}
