// The seven people, each drawn from the chest up in a box of about 90 by 110 round the origin.
import ../party { Suspect }

const ink = "#24160f"

pub table color_of(suspect: Suspect) -> Literal {
  :duchess   => "#8a4fb8"
  :bishop    => "#d9a521"
  :colonel   => "#cc3d33"
  :professor => "#1f9483"
  :actress   => "#ec6fa3"
  :nephew    => "#3f7fd6"
}

pub view Portrait(suspect: Suspect) {
  <g stroke={ink} stroke-width="1.6" stroke-linejoin="round" stroke-linecap="round">
    <Shoulders color={color_of(suspect)}/>
    match suspect {
      :duchess => <Duchess/>
      :bishop => <Bishop/>
      :colonel => <Colonel/>
      :professor => <Professor/>
      :actress => <Actress/>
      :nephew => <Nephew/>
    }
  </g>
}

pub view Detective() {
  <g stroke={ink} stroke-width="1.6" stroke-linejoin="round" stroke-linecap="round">
    <Shoulders color="#b79b6b"/>
    <path d="M-24 8 L-6 40 L0 22 L6 40 L24 8 L0 16Z" fill="#8f7548"/>
    <Head skin="#e2b088"/>
    <path d="M-25 -21 Q-25 -50 0 -50 Q25 -50 25 -21Z" fill="#b79b6b"/>
    <path d="M-10 -48 Q-14 -34 -12 -22 M10 -48 Q14 -34 12 -22 M-22 -36 H22" stroke="#7a6138"/>
    <path d="M-36 -17 Q0 -33 36 -17 Q0 -22 -36 -17Z" fill="#8f7548"/>
    <path d="M0 -50 l-8 -6 v7 l16 -7 v7Z" fill="#8f7548"/>
    <path d="M-6 8 H5" fill="none"/>
    <path d="M4 8 Q14 8 16 17 Q19 24 27 20" fill="none" stroke-width="3.4"/>
    <path d="M21 8 h13 v8 q0 8 -7 8 q-6 0 -6 -8Z" fill="#6b3a1d"/>
  </g>
}

// These are all that shows of anyone during a blackout.
pub view Eyes() {
  for side in [-9, 9] {
    <ellipse cx={side} cy="-9" rx="5.6" ry="6.6" fill="#fff" stroke="none"/>
    <circle class="pupil" cx={side} cy="-8" r="2.7" fill={ink} stroke="none"/>
  }
}

view Shoulders(color: Literal) {
  <path d="M-39 44 Q-39 17 -13 14 H13 Q39 17 39 44Z" fill={color}/>
}

view Head(skin: Literal) {
  <ellipse cy="-7" rx="23" ry="25" fill={skin}/>
  <Eyes/>
  <path d="M-2 1 q2 3 5 0" fill="none" stroke-width="1.3"/>
}

view Duchess() {
  <circle cy="-32" r="19" fill="#dcdae6"/>
  <circle cx="-19" cy="-20" r="13" fill="#dcdae6"/>
  <circle cx="19" cy="-20" r="13" fill="#dcdae6"/>
  <path d="M-18 15 Q0 46 18 15Z" fill="#f4d3bd"/>
  <path d="M-30 22 Q-18 12 -14 16 Q-12 34 0 44 H-16 Q-28 36 -30 22Z" fill="#f5f0e6"/>
  <path d="M30 22 Q18 12 14 16 Q12 34 0 44 H16 Q28 36 30 22Z" fill="#f5f0e6"/>
  <Head skin="#f4d3bd"/>
  <path d="M-24 -12 Q-22 -36 0 -35 Q22 -36 24 -12 Q14 -20 0 -27 Q-14 -20 -24 -12Z" fill="#dcdae6"/>
  <path d="M-18 -36 L-21 -53 L-9 -45 L0 -61 L9 -45 L21 -53 L18 -36 Q0 -42 -18 -36Z" fill="#f0c94f"/>
  <circle cy="-46" r="3" fill="#8a4fb8" stroke="none"/>
  <path d="M-15 -17 q5 -5 10 -1 M15 -17 q-5 -5 -10 -1" fill="none"/>
  <path d="M-5 11 q5 -4 10 0" fill="none" stroke="#9c2f4f" stroke-width="2.6"/>
}

view Bishop() {
  <path d="M-15 15 L-11 44 H11 L15 15Z" fill="#f7f2e4"/>
  <path d="M0 25 V40 M-5 30 H5" stroke="#a8761a" stroke-width="3"/>
  <Head skin="#9a6644"/>
  <path d="M-22 -21 Q-31 -46 0 -66 Q31 -46 22 -21 Q0 -27 -22 -21Z" fill="#f7f2e4"/>
  <path
    d="M0 -61 V-26 M-22 -25 Q0 -31 22 -25 M-10 -45 H10"
    fill="none"
    stroke="#d9a521"
    stroke-width="5"
  />
  <path d="M-7 8 q7 6 14 0" fill="none"/>
}

view Colonel() {
  <path d="M-40 26 l18 -10 l3 6 l-19 11Z M40 26 l-18 -10 l-3 6 l19 11Z" fill="#f0c94f"/>
  <circle cx="16" cy="36" r="4" fill="#f0c94f"/>
  <circle cy="28" r="2" fill="#f0c94f"/>
  <circle cy="37" r="2" fill="#f0c94f"/>
  <Head skin="#efac92"/>
  <path d="M-24 -24 Q-24 -54 0 -54 Q24 -54 24 -24 L35 -17 Q0 -26 -35 -17Z" fill="#ece0bf"/>
  <path d="M-23 -29 Q0 -35 23 -29" fill="none" stroke="#cc3d33" stroke-width="5"/>
  <circle cx="9" cy="-9" r="8.5" fill="none" stroke="#c99a1e" stroke-width="2"/>
  <path
    d="M0 3 Q-12 -1 -18 6 Q-25 9 -31 0 Q-30 17 -13 14 Q-4 13 0 8 Q4 13 13 14 Q30 17 31 0 Q25 9 18 6 Q12 -1 0 3Z"
    fill="#fff"
  />
}

view Professor() {
  <path d="M-26 6 Q-36 -30 0 -34 Q36 -30 26 6Z" fill="#b4532a"/>
  <path d="M-13 15 L0 40 L13 15Z" fill="#f7f2e4"/>
  <path d="M0 20 l-4 12 l4 8 l4 -8Z" fill={ink}/>
  <Head skin="#f0c6a0"/>
  <path d="M-20 -22 V-38 H20 V-22 Q0 -28 -20 -22Z" fill="#2b3038"/>
  <path d="M-39 -41 L0 -53 L39 -41 L0 -31Z" fill="#39404b"/>
  <path d="M0 -42 L31 -38 V-22" fill="none" stroke="#3fd0ba" stroke-width="3"/>
  <circle cx="-10" cy="-9" r="9" fill="none" stroke-width="2.2"/>
  <circle cx="10" cy="-9" r="9" fill="none" stroke-width="2.2"/>
  <path d="M-5 9 h10" fill="none"/>
}

view Actress() {
  <path d="M12 -27 Q8 -58 33 -65 Q38 -40 12 -27Z" fill="#ff9fc6"/>
  <path d="M-29 12 Q-36 -38 0 -37 Q36 -38 29 12Z" fill="#1d1a24"/>
  <path d="M-15 15 Q0 42 15 15Z" fill="#c98d62"/>
  <path
    d="M-14 19 Q0 50 14 19"
    fill="none"
    stroke="#fff"
    stroke-width="4"
    stroke-dasharray="0.1 5"
  />
  <Head skin="#c98d62"/>
  <path d="M-25 -8 Q-27 -37 0 -36 Q27 -37 25 -8 L19 -19 H-19Z" fill="#1d1a24"/>
  <path d="M-24 -23 Q0 -31 24 -23" fill="none" stroke="#ec6fa3" stroke-width="5"/>
  <circle cx="13" cy="-27" r="4.5" fill="#f0c94f"/>
  <path d="M-7 9 q4 -5 7 -2 q3 -3 7 2 q-7 8 -14 0Z" fill="#c21f45" stroke="none"/>
}

view Nephew() {
  <path d="M-28 22 V44 M-19 18 V44 M28 22 V44 M19 18 V44" stroke="#cfe0fa" stroke-width="2.4"/>
  <path d="M-12 15 L0 44 L12 15Z" fill="#f7f2e4"/>
  <circle cx="-24" cy="-5" r="6" fill="#f5cfae"/>
  <circle cx="24" cy="-5" r="6" fill="#f5cfae"/>
  <Head skin="#f5cfae"/>
  <path d="M0 24 l-11 -6 v12 l22 -12 v12Z" fill="#24406e"/>
  <g transform="rotate(-9)">
    <path d="M-18 -28 V-46 Q2 -51 22 -46 V-28Z" fill="#ecd28a"/>
    <path d="M-18 -28 V-37 H22 V-28Z" fill="#3f7fd6"/>
    <ellipse cx="2" cy="-27" rx="35" ry="4.5" fill="#ecd28a"/>
  </g>
  <path d="M-7 8 q9 6 16 -3" fill="none"/>
}
