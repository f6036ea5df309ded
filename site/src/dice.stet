// The dice that decide what a peek finds.
import ./arrow { Roll }

// Throws a die for each of `cats`.
pub fn roll(cats: Size) -> List<Roll> {
  // Every die has all of its hundred sides.
  claim before Random.below(sides) { sides == 100 }

  // Each cat gets a throw of its own, just as it fell.
  claim result.size == cats and Random.below.calls.size == cats
  claim every cat, thrown in result { Random.below.calls[cat].result == some(Int(thrown)) }

  List.filled_by(cats, _ => Random.below(100))
}
