// A cat's arrow, with a gauge beside it that turns the height of its tip into a chance.
import ./arrow { Angle, Percent, State, degrees }

const radius = 80.0

// `peek_count` restarts the ripple at `last_found`, each time that it changes.
pub view Dial(angle: Angle, awake_chance: Percent, last_found: State?, peek_count: Size) {
  live tip_x = -radius * degrees(angle).to_radians().sin()
  live tip_y = radius * degrees(angle).to_radians().cos()

  <svg viewBox="-112 -92 224 184" aria-hidden="true">
    <path class="half awake" d="M -80 0 A 80 80 0 0 1 80 0 Z"/>
    <path class="half asleep" d="M -80 0 A 80 80 0 0 0 80 0 Z"/>
    for step in 0..24 {
      <line class="notch" y1="73" y2="80" transform="rotate({step * 15})"/>
    }
    <circle class="rim" r={radius}/>
    <g class="emblem awake" transform="translate(0 -44)">
      <circle r="8"/>
      for ray in 0..8 { <line y1="12" y2="16" transform="rotate({ray * 45})"/> }
    </g>
    <path class="emblem asleep" d="M 2 31 a 13 13 0 1 0 11 17 a 11 11 0 0 1 -11 -17 Z"/>
    <circle class="pole awake" cy={-radius} r="5"/>
    <circle class="pole asleep" cy={radius} r="5"/>

    <rect class="gauge" x="96" y={-radius} width="10" height={2.0 * radius} rx="5"/>
    <rect class="level" x="96" y={@tip_y} width="10" height={radius - @tip_y} rx="5"/>
    <line class="height" x1={@tip_x} y1={@tip_y} x2="108" y2={@tip_y}/>

    if last_found is some(state) {
      <g key={peek_count} transform="rotate({degrees(state.angle)})">
        <circle class="ripple {state.name}" cy={radius} r="5"/>
      </g>
    }
    <g class="arrow" transform="rotate({degrees(angle)})" style.--awake-share="{awake_chance}%">
      <path d="M -3 0 V 58 H -11 L 0 79 L 11 58 H 3 V 0 Z"/>
      <circle r="7"/>
    </g>
  </svg>
}
