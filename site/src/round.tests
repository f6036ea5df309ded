import random
import ./arrow { State }
import ./boxes
import ./clock { at, ticks_per_hour }
import ./helpers/levels { two_cats }
import ./helpers/rounds { finish, finish_as_erwin, played }

test "a day with no peeks has no luck" {
  var round = Round(two_cats(3))
  finish(edit round)
  card = round.scorecard()
  expect (card.score, card.earned, card.luck) == (241, 241, 0)
}

// With no peeks to follow, a peek's luck is simply the score less the average of what it might
// have been. At 12:30 the slow cat is awake with a chance of 7%, and the quick one with 50%.
test "a last peek earns the same however it falls" {
  var start = Round(two_cats(1))
  start.advance(ticks_per_hour / 2)
  var average = 0.0, cards = List<Scorecard>()
  for (rolls, likelihood) in [
    ([0, 0], 0.035),
    ([0, 99], 0.035),
    ([99, 0], 0.465),
    ([99, 99], 0.465),
  ] {
    var round = copy start
    expect round.peek([rolls[0], rolls[1]])
    finish(edit round)
    average += likelihood * F64(round.scorecard().score)
    cards.push(round.scorecard())
  }

  expect cards.any(card => card.luck > 20) and cards.any(card => card.luck < -20)
  for card in cards { expect F64(card.earned).is_near(average, 1.5) }
}

// The average luck over every way that the rest of the day can fall, for a player whose next wait
// depends on what the latest peek found.
fn average_luck(round: Round, waits: [u8; 2]) -> F64 {
  if not round.day.can_peek() { return luck.in_points(round.lucks.sum()) }
  var total = 0.0
  for (slow, slow_roll) in [(State.awake, 0), (State.asleep, 99)] {
    for (quick, quick_roll) in [(State.awake, 0), (State.asleep, 99)] {
      var next = copy round
      expect next.peek([slow_roll, quick_roll])
      next.advance(waits[Int(quick)])
      chance = round.day.chance(0, slow) * round.day.chance(1, quick)
      total += F64(chance) / 10_000.0 * average_luck(next, waits)
    }
  }

  total
}

test "no way of playing can expect any luck" {
  var round = Round(two_cats(3))
  round.advance(each(1, 77, 310))
  expect average_luck(round, [each(0, 40, 133), each(9, 201)]).is_near(0.0, 0.000001)
}

// Each appointment is rounded to a whole point, and so are the luck and the benchmark.
test "Erwin's score varies with the dice, but what he earns doesn't" {
  set_time_limit(120s)
  level = boxes.all[each(0..boxes.all.size)]
  rounding = level.cats.sum(cat => cat.schedule.size) / 2 + 1
  var round = Round(level), dice = random.new(7), scores = Set<Int>()
  for _ in 0..12 {
    round.restart()
    finish_as_erwin(edit round, (_, _) => dice.below(100))
    scores.add(round.scorecard().score)
    expect (round.scorecard().earned - round.benchmarks.erwin).abs() <= rounding
  }

  expect scores.size > 1
}

// The report says that the odds earned are how well you played the answers that you got. Each of
// the two days is rounded by up to half a point, for each of four appointments and for its luck.
test "whatever came before, an answer that's then played well doesn't change the odds earned" (
  earlier: [(u8, [Roll; 2]); 2],
  ticks: u8,
  dice: [[Roll; 2]; 2],
) {
  var start = Round(two_cats(5))
  for (gap, rolls) in earlier {
    start.advance(gap / 2)
    expect start.peek(rolls)
  }

  start.advance(ticks)
  earned = dice.map(rolls => {
    var round = copy start
    expect round.peek(rolls)
    finish_as_erwin(edit round, (_, cat) => rolls[cat])
    round.scorecard().earned
  })

  expect (earned[0] - earned[1]).abs() <= 5
}

test "starting again forgets the peeks and their luck" {
  var round = Round(two_cats(3))
  round.advance(150)
  expect round.peek([0, 0])
  round.restart()
  expect (round.day.now, round.day.peeks_left(), round.scorecard().luck) == (at(12), 3, 0)
}

test "the benchmark for never peeking is just what that scores" {
  var round = Round(boxes.all[each(0..boxes.all.size)])
  finish(edit round)
  expect round.scorecard().score == round.benchmarks.idle
}

test "stars go by what was earned, and not by the score" {
  var start = Round(two_cats(1))
  mark = start.erwins_next_peek() else panic("a peek is worth something here")
  start.advance(mark - start.day.now)
  var stars_by_score = Set<Int>()
  for rolls in [(0, 0), (0, 99), (99, 0), (99, 99)] {
    var round = copy start
    expect round.peek([rolls.0, rolls.1])
    finish(edit round)
    expect round.stars() == 3
    stars_by_score.add(round.benchmarks.stars_for(round.scorecard().score))
  }

  expect stars_by_score.has(0)
}

// The score, the odds earned and the stars, for a day in the first box with just one peek.
fn after_one_peek(tick: Tick, found: State) -> (Int, Int, Stars?) {
  round = played(boxes.all[0], [(tick, found)])
  (round.scorecard().score, round.scorecard().earned, round.stars())
}

// README.md gives these days. Erwin would have gone on to hold a sleeping Mochi through her
// nap, so that answer counts as good luck, which a player who stops peeking then wastes.
test "for a player who isn't Erwin, the dice can move the odds earned more than the score" {
  expect after_one_peek(at(13), :awake) == (124, 158, 2)
  expect after_one_peek(at(13), :asleep) == (104, 93, 0)
  expect after_one_peek(at(12, minute: 20), :awake) == (145, 186, 3)
  expect after_one_peek(at(12, minute: 20), :asleep) == (66, 65, 0)
}

test "in Box 6, never peeking earns 470 and Erwin 761, and the stars come between them" {
  benchmarks = Round(boxes.all[5]).benchmarks
  expect benchmarks == Benchmarks { idle: 470, erwin: 761 }
  expect benchmarks.star_marks() == [572, 660, 732]
}

// All that the page shows of a round while it's under way.
fn as_shown(round: Round) -> (Day, List<Luck>, Scorecard, Tick?) {
  (round.day, round.lucks, round.scorecard(), round.erwins_next_peek())
}

type Step = look_away(u8) | peek([Roll; 2]) | go_back(u8)

test "going back gives the day as it was then, however often that's done" (steps: List<Step>) {
  var round = Round(two_cats(5))
  var starts: List<Round> = [round]
  for step in steps {
    match step {
      :look_away(ticks) => round.advance(ticks)
      :peek(rolls) => if round.peek(rolls) { starts.push(round) }
      :go_back(choice) => {
        stretch = Int(choice) % starts.size
        round.go_back(stretch)
        starts.truncate(stretch + 1)
        expect as_shown(round) == as_shown(starts[stretch])
      }
    }
  }

  finish(edit round)
  expect (round.stars() is none) == steps.any(step => step is :go_back(_))
  round.restart()
  expect round.stars() == 0 and as_shown(round) == as_shown(starts[0])
}
