// A cardboard box, cut away to show both of the cats that might be in it. Each is as solid as it
// is likely.
import ./arrow { Percent }
import ./level { Coat }

// `peek_count` lifts the flaps, each time that it goes up.
pub view CatBox(coat: Coat, awake_chance: Percent, peek_count: Size) {
  <svg class={coat.name} viewBox="8 28 224 208" aria-hidden="true">
    <rect class="cardboard" x="14" y="56" width="212" height="178" rx="5"/>
    <rect class="inside" x="22" y="62" width="196" height="163" rx="4"/>
    <g key={peek_count} class.peeked={peek_count > 0}>
      <path class="beam" d="M 96 62 H 144 L 212 225 H 28 Z"/>
      <rect class="flap left" x="14" y="48" width="105" height="9" rx="3"/>
      <rect class="flap right" x="121" y="48" width="105" height="9" rx="3"/>
    </g>
    <g class="sleeping" opacity={F64(100 - awake_chance) / 100.0}><SleepingCat/></g>
    <g class="sitting" opacity={F64(awake_chance) / 100.0}><SittingCat/></g>
  </svg>
}

view SleepingCat() {
  <g class="breathing">
    <path class="fur" d="M 62 223 C 52 176 100 156 138 158 C 184 160 204 196 192 223 Z"/>
    <path class="stripe" d="M 132 161 q 6 10 2 20 M 151 163 q 6 11 0 21 M 169 172 q 4 9 -3 17"/>
  </g>
  <path class="tail" d="M 188 208 C 190 222 160 218 128 217"/>
  <g transform="translate(80 195) rotate(-10) scale(0.92)">
    <Head/>
    <path class="feature" d="M -23 0 q 8 8 16 0 M 7 0 q 8 8 16 0"/>
  </g>
  <path class="snore" d="M 118 128 h 9 l -9 10 h 9"/>
  <path class="snore later" d="M 136 100 h 14 l -14 15 h 14"/>
}

view SittingCat() {
  <path class="tail swishing" d="M 148 215 C 190 218 198 186 182 164"/>
  <path class="fur" d="M 88 223 C 74 192 90 156 104 142 H 136 C 150 156 166 192 152 223 Z"/>
  <path class="stripe" d="M 88 180 l 10 3 M 85 196 l 11 1 M 152 180 l -10 3 M 155 196 l -11 1"/>
  <ellipse class="bib" cx="120" cy="178" rx="15" ry="27"/>
  <ellipse class="bib" cx="107" cy="218" rx="11" ry="6"/>
  <ellipse class="bib" cx="133" cy="218" rx="11" ry="6"/>
  <g transform="translate(120 123)">
    <Head/>
    for x in [-15, 15] {
      <circle class="eye" cx={x} cy="-1" r="9"/>
      <ellipse class="pupil" cx={x} cy="-1" rx="5" ry="7"/>
      <circle fill="white" cx={x + 2} cy="-4" r="2.2"/>
    }
  </g>
}

// It's drawn around the origin, without its eyes.
view Head() {
  <path class="fur ears" d="M -35 -8 L -34 -43 L -9 -27 Z M 35 -8 L 34 -43 L 9 -27 Z"/>
  <path class="pink" d="M -31 -20 L -30 -36 L -17 -27 Z M 31 -20 L 30 -36 L 17 -27 Z"/>
  <ellipse class="fur" rx="39" ry="30"/>
  <path class="stripe" d="M 0 -27 v 10 M -10 -26 l 1 7 M 10 -26 l -1 7"/>
  <ellipse class="bib" cy="16" rx="15" ry="11"/>
  <path class="pink" d="M -5 8 H 5 L 0 14 Z"/>
  <path class="feature" d="M -8 18 q 5 4 8 -3 q 3 7 8 3"/>
  <path class="whisker" d="M -24 12 l -25 -3 M -24 17 l -23 5 M 24 12 l 25 -3 M 24 17 l 23 5"/>
}
