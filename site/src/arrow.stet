// A cat's state is an arrow on a dial. Straight down is asleep, straight up is awake, and the
// height of its tip is the chance that a peek finds the cat awake.

// Angles are whole tenths of a degree, clockwise from straight down, so they never drift.
pub const full_turn = 3600
pub const half_turn = 1800

pub type Angle = Int where 0 <= it < full_turn

// Chances are whole percentages, so the number on the screen is the very one that a peek uses.
pub type Percent = Int where 0 <= it <= 100

// A throw of a die with a hundred sides.
pub type Roll = Int where 0 <= it < 100

pub table State | angle: Angle {
  asleep        | 0
  awake         | half_turn
}

const awake_chances: List<Percent> = List.filled_by(full_turn, angle => born_rule(angle))

// In quantum mechanics, the chance is the square of the sine of half the angle.
fn born_rule(angle: Int) -> Percent {
  amplitude = (degrees(angle) / 2.0).to_radians().sin()
  (100.0 * amplitude * amplitude).round().to_int_clamped(0, 100)
}

pub fn degrees(angle: Int) -> F64 { F64(angle) / 10.0 }

pub fn turned(angle: Angle, amount: Size) -> Angle { (angle + amount) % full_turn }

// The chance that a peek finds a cat in `state`, if its arrow is at `angle`.
pub fn chance_of(state: State, angle: Angle) -> Percent {
  match state {
    :awake => awake_chances[angle]
    :asleep => 100 - awake_chances[angle]
  }
}

// What a peek finds.
pub fn collapse(awake_chance: Percent, roll: Roll) -> State {
  if roll < awake_chance { :awake } else { :asleep }
}

// A chance of 37% means that just 37 of the die's hundred sides wake the cat.
pub proof fn the_die_is_fair(awake_chance: Percent) {
  claim range_list(0, 100).count(roll => collapse(awake_chance, roll) == :awake) == awake_chance

  count_waking_sides(awake_chance, 100)
}

proof fn count_waking_sides(awake_chance: Percent, sides: Percent) {
  claim range_list(0, sides).count(roll => collapse(awake_chance, roll) == :awake)
    == min(awake_chance, sides)

  if sides > 0 { count_waking_sides(awake_chance, sides - 1) }
}

// A cat that has just been seen is sure to be seen the same way again.
claim every state: State { chance_of(state, state.angle) == 100 }

// The two chances that the page displays make a whole.
claim every angle: Angle { chance_of(:awake, angle) + chance_of(:asleep, angle) == 100 }
