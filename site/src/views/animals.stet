// The animals of the scene. Each is drawn round the origin, and those that stand have it underfoot.

pub view Lemming() {
  <path d="M-14-5l-4-1" stroke="#e9c88f" stroke-width="2.5" stroke-linecap="round"/>
  <path d="M-11 0C-19-4-14-17-2-17C7-17 12-13 17-7C15-2 10 0 6 0z" fill="#e8992f"/>
  <path d="M-6-16.5C3-19 11-14 14-10.5C9-14 6-8 1-8S-7-13-6-16.5z" fill="#38251a"/>
  <path d="M-11 0C-5-5 6-3 16-5.5C14-1 10 0 6 0z" fill="#fbe7b8"/>
  <path d="M-7 0h3M5 0h3" stroke="#e9a595" stroke-width="2" stroke-linecap="round"/>
  <circle cx="5.5" cy="-15.5" r="2.2" fill="#c87c26"/>
  <circle cx="11" cy="-9" r="1.3" fill="#120b08"/>
  <circle cx="17" cy="-7" r="1.3" fill="#e58a86"/>
}

pub view Young() {
  <ellipse cy="-2.6" rx="3.8" ry="2.8" fill="#f7c7a6" stroke="#a9704c" stroke-width="0.5"/>
  <circle cx="-1.8" cy="-3" r="0.55" fill="#120b08"/>
}

pub view FlyingOwl() {
  <path
    d="M0-2C-8-12-20-14-33-9l5 2l-3 3l5 1l-1 3l6 0l0 3l7-1l8 3l-1 8h14l-1-8l8-3l7 1l0-3l6 0l-1-3l5-1l-3-3l5-2C20-14 8-12 0-2z"
    fill="#e6e3fa"
  />
  <path d="M-22-7l3 1M-15-5l3 2M22-7l-3 1M15-5l-3 2" stroke="#7c73b5"/>
  <ellipse cy="-3" rx="7" ry="6.5" fill="#fff"/>
  <g transform="translate(0 -3.5) scale(0.65)"><OwlFace/></g>
}

pub view StandingOwl() {
  <path
    d="M-9 0C-18-10-15-26-12-32C-13-49 13-49 12-32C15-26 18-10 9 0z"
    fill="#fff"
    stroke="#8e88c4"
  />
  <path
    d="M-12-28C-6-20-7-8-9-1M12-28C6-20 7-8 9-1M-4-22l2 2l2-2M1-17l2 2l2-2M-4-12l2 2l2-2"
    fill="none"
    stroke="#8e88c4"
  />
  <path d="M-6 0h4M2 0h4" stroke="#3d3666" stroke-width="2" stroke-linecap="round"/>
  <g transform="translate(0 -34)"><OwlFace/></g>
}

view OwlFace() {
  <circle cx="-4.6" r="2.4" fill="#1b1830" stroke="#ffc933" stroke-width="1.6"/>
  <circle cx="4.6" r="2.4" fill="#1b1830" stroke="#ffc933" stroke-width="1.6"/>
  <path
    d="M-8.5-4l7 2M8.5-4l-7 2M0 3v2.5"
    stroke="#1b1830"
    stroke-width="1.4"
    stroke-linecap="round"
  />
}
