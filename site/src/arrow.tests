expect chance_of(:awake, 600) == 25
expect chance_of(:awake, 900) == 50
expect chance_of(:asleep, 1200) == 25
expect chance_of(:awake, 3000) == 25
expect turned(3590, 25) == 15

test "the chance of awake is the height of the arrow's tip, to the nearest percent" {
  for angle in 0..full_turn {
    height = 50.0 - 50.0 * (F64(angle) / 10.0).to_radians().cos()
    expect F64(chance_of(:awake, angle)).is_near(height, 0.5001)
  }
}

test "a chance of none or all leaves nothing to the die" (roll: Roll) {
  expect collapse(0, roll) == :asleep
  expect collapse(100, roll) == :awake
}
