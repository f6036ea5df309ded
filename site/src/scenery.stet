// What fills the room on either side of a single cat.
import math { pi }
import ./clock { Tick, at }

const sunrise = at(6)
const sunset = at(19)

// The sun crosses the window as the day goes by, and the sky reddens as it gets low.
pub view Skylight(now: Tick) {
  live daylight_gone = F64(now - sunrise) / F64(sunset - sunrise)
  live sun_height = (pi * @daylight_gone).sin().clamp(0.0, 1.0)

  <div class="scenery skylight" aria-hidden="true">
    <svg viewBox="0 0 150 170">
      <rect fill="#c9718a" width="150" height="170"/>
      <rect fill="#6f95dc" width="150" height="170" opacity={@sun_height}/>
      <circle
        fill="#ffe9b0"
        cx={15.0 + 110.0 * @daylight_gone}
        cy={145.0 - 100.0 * @sun_height}
        r="15"
      />
      <path
        fill="#3c3a75"
        d="M 0 170 V 136 h 20 v -14 l 14 -10 14 10 v 22 h 22 v -26 h 8 v -8 h 6 v 8 h 14 v 30 h 52 V 170 Z"
      />
      <path class="bars" d="M 75 0 V 170 M 0 88 H 150"/>
    </svg>
  </div>
}

// The bowl is filled for a meal.
pub view DinnerBowl(is_full: Bool) {
  <svg class="scenery bowl" viewBox="0 0 150 110" aria-hidden="true">
    <g class="food" class.served={is_full}>
      <path class="steam" d="M 58 34 q -7 -7 0 -14 t 0 -14 M 80 32 q -7 -7 0 -14 t 0 -14"/>
      <path fill="#8fd8ff" d="M 28 62 C 44 34 82 38 100 54 L 122 38 L 118 72 H 30 Z"/>
      <circle fill="#241a33" cx="46" cy="56" r="2.5"/>
    </g>
    <path fill="#d9667f" d="M 24 70 H 126 L 138 104 q 1 6 -6 6 H 18 q -7 0 -6 -6 Z"/>
    <rect fill="#f08f9b" x="18" y="65" width="114" height="10" rx="5"/>
    <path fill="#ffe6c4" d="M 56 92 q 14 -14 28 -3 l 10 -6 v 18 l -10 -6 q -14 11 -28 -3 Z"/>
  </svg>
}
