// The things on the table, each drawn in a box of about 60 by 60 round the origin.
import ../party { Prop }

pub view PropPicture(prop: Prop) {
  <g stroke="#24160f" stroke-width="1.6" stroke-linejoin="round" stroke-linecap="round">
    <ellipse cy="25" rx="25" ry="6" fill="#0003" stroke="none"/>
    match prop {
      :sherry => <Sherry/>
      :cat => <Cat/>
      :trifle => <Trifle/>
    }
  </g>
}

view Sherry() {
  <path
    d="M-10 -20 H0 V-8 Q15 0 15 14 Q15 26 6 26 H-16 Q-25 26 -25 14 Q-25 0 -10 -8Z"
    fill="#e6f1f0"
  />
  <path d="M-21 5 H11 Q16 22 5 23 H-15 Q-26 22 -21 5Z" fill="#c4621a" stroke="none"/>
  <path d="M-17 9 q-2 6 1 10" fill="none" stroke="#ffd9a0" stroke-width="2.4"/>
  <path d="M-5 -35 l7 7 l-7 8 l-7 -8Z" fill="#e6f1f0"/>
  <path d="M17 3 h12 q0 12 -6 13 q-6 -1 -6 -13Z" fill="#e08a30"/>
  <path d="M23 16 v9 m-5 1 h10" fill="none"/>
}

view Cat() {
  <path d="M12 22 Q32 22 26 2 Q24 -4 28 -8" fill="none" stroke="#2c2a33" stroke-width="6"/>
  <path d="M-18 26 Q-22 0 -3 -6 Q18 0 15 26Z" fill="#2c2a33"/>
  <path d="M-8 4 Q-3 26 3 4Z" fill="#f7f2e4" stroke="none"/>
  <path d="M-19 -12 L-20 -32 L-9 -24 H3 L14 -32 L13 -12 Q13 2 -3 2 Q-19 2 -19 -12Z" fill="#2c2a33"/>
  <path
    d="M-14 -13 q4 -5 8 0 q-4 4 -8 0Z M0 -13 q4 -5 8 0 q-4 4 -8 0Z"
    fill="#cfe85a"
    stroke="none"
  />
  <path d="M-10 -15 v4 M4 -15 v4"/>
  <path d="M-5 -7 h4 l-2 3Z" fill="#f2a0b0" stroke="none"/>
}

view Trifle() {
  <path d="M-3 14 v8 l-10 4 h26 l-10 -4 v-8Z" fill="#e6f1f0"/>
  <path d="M-23 -10 q-2 -11 10 -10 q4 -10 13 -7 q9 -3 13 7 q12 -1 10 10Z" fill="#fff"/>
  <path d="M-24 -11 H24 V4 Q24 17 0 17 Q-24 17 -24 4Z" fill="#d12f4f"/>
  <path d="M-23 -10 H23 V-3 H-23Z" fill="#f8d664" stroke="none"/>
  <path d="M-23 6 H23 Q20 16 0 16 Q-20 16 -23 6Z" fill="#dfa35c" stroke="none"/>
  <circle cy="-29" r="4.5" fill="#d12f4f"/>
}

pub view JewelCase(has_necklace: Bool) {
  <g stroke="#24160f" stroke-width="1.6" stroke-linejoin="round" stroke-linecap="round">
    <rect x="-25" y="-26" width="50" height="26" rx="7" fill="#1f3566"/>
    <rect x="-20" y="-21" width="40" height="18" rx="4" fill="#e9dcc3" stroke="none"/>
    <rect x="-27" y="-2" width="54" height="27" rx="6" fill="#1f3566"/>
    <rect x="-22" y="1" width="44" height="18" rx="4" fill="#111d3d" stroke="none"/>
    <rect x="-4" y="21" width="8" height="6" rx="1" fill="#f0c94f"/>
    if has_necklace {
      <g class="necklace">
        <path
          d="M-17 1 Q0 24 17 1"
          fill="none"
          stroke="#fff"
          stroke-width="5"
          stroke-dasharray="0.1 5.5"
        />
        <path d="M0 10 l6 6 l-6 9 l-6 -9Z" fill="#8fe6ff" stroke="#fff" stroke-width="1"/>
      </g>
    } else {
      <path d="M-15 4 Q0 24 15 4" fill="none" stroke="#5a6fa8" stroke-dasharray="2 4"/>
    }
  </g>
}
