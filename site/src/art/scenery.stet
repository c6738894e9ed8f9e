// The dining room, seen from above. The table's center is the origin, and the walls are 400 away.
import ../party { Landmark }
import ../ring { all_chairs }
import ./layout

pub view Scenery(is_rehearsal: Bool) {
  <defs>
    <pattern
      id="parquet"
      width="80"
      height="80"
      patternUnits="userSpaceOnUse"
      patternTransform="rotate(45)"
    >
      <rect width="80" height="80" fill="#3b2418"/>
      <path d="M0 0h40v40H0Z M40 40h40v40H40Z" fill="#452b1c"/>
      <path
        d="M0 0H80 M0 40H80 M0 0V80 M40 0V80 M0 20H40 M40 60H80 M60 0V40 M20 40V80"
        stroke="#2a1810"
        stroke-width="1.5"
      />
    </pattern>
    <radialGradient id="cloth">
      <stop offset="0" stop-color="#fffaea"/>
      <stop offset="1" stop-color="#e6d7b4"/>
    </radialGradient>
    <radialGradient id="lamplight" r="0.72">
      <stop offset="0.45" stop-color="#000" stop-opacity="0"/>
      <stop offset="1" stop-color="#000" stop-opacity="0.5"/>
    </radialGradient>
    <radialGradient id="firelight">
      <stop offset="0" stop-color="#ff9a3c" stop-opacity="0.6"/>
      <stop offset="1" stop-color="#ff9a3c" stop-opacity="0"/>
    </radialGradient>
  </defs>
  <rect x="-400" y="-400" width="800" height="800" fill="url(#parquet)"/>
  if is_rehearsal { <Blueprint/> } else { <Rug/> }
  <rect x="-400" y="-400" width="800" height="800" fill="url(#lamplight)"/>
  <Landmarks/>
  <g transform="translate(-345 345)"><Palm/></g>
  <g transform="translate(345 345) rotate(20)"><Palm/></g>
  for chair in all_chairs {
    <g transform="rotate({layout.degrees(chair)}) translate(0 {-layout.chair_radius})">
      <Armchair/>
    </g>
  }
  <circle cy="8" r="228" fill="#0006"/>
  <circle r="224" fill="#5d2f19" stroke="#24160f" stroke-width="2"/>
  <circle r="215" fill="url(#cloth)"/>
  <circle
    r="209"
    fill="none"
    stroke="#c9b68a"
    stroke-width="3"
    stroke-dasharray="0.1 8"
    stroke-linecap="round"
  />
}

// A rehearsal takes place on a plan of the room, so that it's never taken for the real thing.
view Blueprint() {
  <pattern id="squares" width="40" height="40" patternUnits="userSpaceOnUse">
    <rect width="40" height="40" fill="#1f5596"/>
    <path d="M0 0H40 M0 0V40" stroke="#8ecbff" stroke-width="2" opacity="0.45"/>
  </pattern>
  <rect class="blueprint" x="-400" y="-400" width="800" height="800" fill="url(#squares)"/>
  <circle r="384" fill="none" stroke="#d6ecff" stroke-width="3" stroke-dasharray="14 10"/>
}

view Rug() {
  <circle r="388" fill="#143833" stroke="#0b211e" stroke-width="4"/>
  <circle r="376" fill="none" stroke="#b08d45" stroke-width="2" opacity="0.7"/>
  <circle r="358" fill="none" stroke="#b08d45" opacity="0.5"/>
  for step in 0..72 {
    <path
      transform="rotate({step * 5})"
      d="M0 -373 l5 6 l-5 6 l-5 -6Z"
      fill="#b08d45"
      opacity="0.45"
    />
  }
}

// It's drawn with its back to the top, and then turned to face the table.
view Armchair() {
  <g stroke="#24160f" stroke-width="2">
    <rect x="-46" y="-40" width="92" height="92" rx="24" fill="#0005" stroke="none"/>
    <rect x="-41" y="-38" width="82" height="84" rx="20" fill="#7e2430"/>
    <rect x="-31" y="-28" width="62" height="64" rx="16" fill="#96303d" stroke="none"/>
    <path
      d="M-50 22 V-18 Q-50 -52 0 -52 Q50 -52 50 -18 V22 Q44 29 38 22 V-16 Q38 -39 0 -39 Q-38 -39 -38 -16 V22 Q-44 29 -50 22Z"
      fill="#8a5429"
    />
  </g>
}

// Each landmark fills the corner behind its chair.
view Landmarks() {
  for landmark in Landmark.all {
    <g transform="rotate({layout.degrees(landmark.chair)}) translate(0 -452)">
      <path d="M-150 0 H150 L0 -150Z" fill="#1c1512"/>
      if landmark == :fire { <circle cy="30" r="140" fill="url(#firelight)"/> }
      <g data-landmark={landmark.name} transform="scale(1.05)">
        <LandmarkPicture landmark={landmark}/>
      </g>
    </g>
  }
}

pub view LandmarkPicture(landmark: Landmark) {
  <g stroke="#24160f" stroke-width="2" stroke-linejoin="round">
    match landmark {
      :fire => <Fireplace/>
      :window => <NightWindow/>
    }
  </g>
}

view Fireplace() {
  <path d="M-62 42 V-30 H62 V42Z" fill="#b9ad98"/>
  <path d="M-68 -38 H68 V-27 H-68Z M-74 40 H74 V50 H-74Z" fill="#d8cdb8"/>
  <path d="M-42 40 V4 Q-42 -18 0 -18 Q42 -18 42 4 V40Z" fill="#160d09"/>
  <g class="flames" stroke="none">
    <path
      d="M-28 36 Q-36 16 -20 4 Q-18 14 -12 14 Q-14 -4 2 -14 Q2 2 12 10 Q16 6 18 0 Q38 18 28 36Z"
      fill="#f07422"
    />
    <path d="M-14 36 Q-18 22 -6 18 Q-4 10 2 6 Q4 18 12 22 Q18 28 14 36Z" fill="#ffd45c"/>
  </g>
  <rect x="-33" y="32" width="66" height="8" rx="4" fill="#5d2f19"/>
}

view NightWindow() {
  <rect x="-52" y="-34" width="104" height="76" fill="#1c3260" stroke="#d8cdb8" stroke-width="5"/>
  <path d="M20 -25 a13 13 0 1 0 9 19 a11 11 0 0 1 -9 -19Z" fill="#f5efcf" stroke="none"/>
  <path
    d="M-20 -18 h0 M-14 22 h0 M18 26 h0 M-28 -4 h0"
    stroke="#f5efcf"
    stroke-width="3"
    stroke-linecap="round"
  />
  <path d="M0 -34 V42 M-52 6 H52" stroke="#d8cdb8" stroke-width="3"/>
  <path
    d="M-68 -38 H-32 Q-36 0 -56 14 Q-48 30 -50 46 H-68Z M68 -38 H32 Q36 0 56 14 Q48 30 50 46 H68Z"
    fill="#7e2430"
  />
  <path d="M-74 42 H74 V50 H-74Z" fill="#d8cdb8"/>
}

view Palm() {
  <circle r="26" fill="#8a5429" stroke="#24160f" stroke-width="2"/>
  for leaf in 0..9 {
    <path
      transform="rotate({leaf * 40})"
      d="M0 0 Q-17 -34 2 -62 Q15 -30 0 0Z"
      fill={if leaf % 2 == 0 { "#27553a" } else { "#1e452f" }}
      stroke="#10241a"
      stroke-width="1.5"
    />
  }
}
