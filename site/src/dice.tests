// In 3,000 throws, a side comes up about 30 times, and two cats' dice agree about as often.
test "every side comes up for each of three cats, and no cat's die follows another's" {
  throws = List.filled_by(3000, _ => roll(3))
  for cat in 0..3 {
    expect Set.of(throws.map(thrown => thrown[cat])).size == 100
    expect throws.count(thrown => thrown[cat] == thrown[(cat + 1) % 3]) < 60
  }
}
