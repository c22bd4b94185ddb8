// The faces of the tokens.
import ../bag { Token }

pub table title_of(token: Token) -> Str {
  :sprig   => "Moss sprig"
  :cushion => "Moss cushion"
  :tunnel  => "Tunnel"
  :owl     => "Owl"
}

// Its size is the CSS variable --token-size.
pub view TokenFace(token: Token) {
  <svg viewBox="-24 -24 48 48" aria-hidden="true">
    match token {
      :sprig => <Sprig/>
      :cushion => <Cushion/>
      :tunnel => <Tunnel/>
      :owl => <Owl/>
    }
  </svg>
}

view Sprig() {
  <circle r="22.5" fill="#c2e58e" stroke="#6f9f3f" stroke-width="3"/>
  <path
    d="M0 15V-15M0 10l-10-7M0 10l10-7M0 2l-8-6.5M0 2l8-6.5M0-6l-5.5-5M0-6l5.5-5"
    fill="none"
    stroke="#33611f"
    stroke-width="3"
    stroke-linecap="round"
  />
}

view Cushion() {
  <circle r="22.5" fill="#1f6b47" stroke="#58bd83" stroke-width="3"/>
  <path
    d="M-12 11a6 6 0 0 1-2-11a7 7 0 0 1 7-9a8 8 0 0 1 14 0a7 7 0 0 1 7 9a6 6 0 0 1-2 11z"
    fill="#c2e58e"
  />
  <path
    d="M-4-3a4 4 0 1 1 7 2.5l-7 7h8.5"
    fill="none"
    stroke="#174f35"
    stroke-width="2.6"
    stroke-linecap="round"
    stroke-linejoin="round"
  />
}

view Tunnel() {
  <circle r="22.5" fill="#dcb088" stroke="#96663c" stroke-width="3"/>
  <path d="M-14 11V0a14 14 0 0 1 28 0v11z" fill="#8a5a33"/>
  <path d="M-8.5 11V1a8.5 8.5 0 0 1 17 0v10z" fill="#2c1a0e"/>
}

view Owl() {
  <circle r="22.5" fill="#f7f5ff" stroke="#9c8ee8" stroke-width="3"/>
  <circle cx="-8" cy="-1" r="4.6" fill="#1b1830" stroke="#ffc933" stroke-width="3"/>
  <circle cx="8" cy="-1" r="4.6" fill="#1b1830" stroke="#ffc933" stroke-width="3"/>
  <path d="M-16-9l13 4M16-9l-13 4" stroke="#3d3666" stroke-width="2.6" stroke-linecap="round"/>
  <path d="M-3 5h6l-3 8z" fill="#1b1830"/>
  <path d="M-8-15l2 2l2-2M4-15l2 2l2-2M-2-12l2 2l2-2" fill="none" stroke="#9c8ee8"/>
}
