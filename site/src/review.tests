import random
import ./arrow { Roll, State }
import ./boxes
import ./clock { at }
import ./helpers/levels { two_cats }
import ./helpers/rounds { finish, finish_as_erwin, played }
import ./round { Round }

fn review_of(round: Round) -> Review { round.review() else panic("the day is over") }

fn verdicts(round: Round) -> List<(Tenths, Advice)> {
  review_of(round).stretches.map(stretch => (stretch.cost, stretch.advice))
}

// The odds earned, Erwin's benchmark and the rounding.
fn totals(round: Round) -> (Int, Int, Tenths) {
  (round.scorecard().earned, round.benchmarks.erwin, review_of(round).rounding)
}

fn named(round: Round) -> Size? { review_of(round).costliest()?.index }

fn peek_at(hour: Int, minute: Int) -> Advice { :peek_at(at(hour, minute: minute)) }

test "a day with no peeks is one stretch" {
  round = played(boxes.all[0], [])
  expect review_of(round).stretches
    == [Stretch { index: 0, from: at(12), to: at(19), cost: 1372, advice: peek_at(12, 15) }]
  expect totals(round) == (52, 190, 8) and named(round) == 0
  expect verdicts(played(boxes.all[5], [])) == [(2910, peek_at(8, 10))]
}

test "what a peek finds changes the stretch after it, and not the one before" {
  (found, earned, second) =
    each((State.asleep, 93, (879, peek_at(13, 5))), (State.awake, 158, (229, peek_at(15, 0))))
  round = played(boxes.all[0], [(at(13), found)])
  expect verdicts(round) == [(91, peek_at(12, 15)), second]
  expect totals(round) == (earned, 190, 0) and named(round) == 1
}

test "peeks at one instant have empty stretches between them, which cost the peeks they waste" {
  round = played(boxes.all[2], List.filled(4, (at(9, minute: 30), State.awake)))
  expect verdicts(round) == [
    (184, peek_at(10, 5)),
    (287, peek_at(10, 5)),
    (436, peek_at(10, 5)),
    (691, peek_at(13, 10)),
    (0, :no_peeks_left),
  ]
  expect totals(round) == (179, 339, 2) and named(round) == 3
}

test "peeking between Erwin's marks can make a cost negative" {
  round = played(boxes.all[3], [(at(10, minute: 8), State.asleep)])
  expect verdicts(round) == [(-15, peek_at(10, 10)), (2918, peek_at(10, 15))]
  expect totals(round) == (263, 553, -3)
}

test "once the last meal is over, Erwin wouldn't peek" {
  round = played(boxes.all[0], [(at(18, minute: 45), State.asleep)])
  expect verdicts(round)[1] == (0, :look_away)
}

test "the costliest stretch is the earliest on a tie, and has to cost a point" {
  (costs, index) = each(([3, 10, 10], some(1)), ([9, -50, 9], none), ([10, 12, 11], some(1)))
  stretches = List.filled_by(3, number => {
    Stretch { index: number, from: 0, to: 0, cost: costs[number], advice: :look_away }
  })

  expect Review { stretches, rounding: 99 }.costliest()?.index == index
}

test "a day of Erwin's own costs nothing" (rolls: [Roll; 7]) {
  var round = Round(two_cats(6))
  finish_as_erwin(edit round, (peek, cat) => rolls[peek + cat])
  expect verdicts(round).all(((cost, _)) => cost == 0) and named(round) is none
}

// Rounding is whatever is left over, so it would hide any mistake if it weren't known to be small.
// Each appointment, the luck and the benchmark are rounded by up to half a point. Each cost is
// rounded by up to a twentieth, and each cat's luck in a peek by up to a two-hundredth.
fn expect_only_rounding(round: Round) {
  (level, peeks) = (round.day.level, round.day.peeks.size)
  thousandths = 500 * (level.cats.sum(cat => cat.schedule.size) + 2)
    + 50 * (peeks + 1)
    + 5 * level.cats.size * peeks
  expect 100 * review_of(round).rounding.abs() <= thousandths

  // So the report never offers to try again from a stretch that has no peek to try.
  expect verdicts(round).all(((cost, advice)) => advice != :no_peeks_left or cost == 0)
}

test "in a small box, the costs account for the whole gap, give or take rounding" (
  moves: List<(u8, [Roll; 2])>,
) {
  var round = Round(two_cats(5))
  for (gap, rolls) in moves {
    round.advance(gap)
    _ = round.peek(rolls)
  }

  finish(edit round)
  expect_only_rounding(round)
}

test "they do in each real box too, whether the peeks come in a rush or are spread out" {
  set_time_limit(120s)
  var round = Round(boxes.level_of(each(0..=boxes.strays_index), 1)), dice = random.new(7)
  for longest_wait in [1, 2, 30, 100, 300, 600, 1200, 3000] {
    round.restart()
    while round.day.can_peek() {
      round.advance(dice.below(longest_wait))
      _ = round.peek(round.day.level.cats.map(_ => dice.below(100)))
    }

    finish(edit round)
    expect_only_rounding(round)
  }
}

test "if Erwin takes over, the earlier stretch keeps its cost, and his cost nothing" {
  var round = played(boxes.all[0], [(at(13), State.asleep)]), dice = random.new(7)
  for _ in 0..40 {
    round.go_back(1)
    expect round.erwins_next_peek() == at(13, minute: 5)
    finish_as_erwin(edit round, (_, _) => dice.below(100))
    costs = verdicts(round).map(((cost, _)) => cost)
    expect costs[0] == 91 and costs[1..].all(cost => cost == 0)
    expect (round.scorecard().earned - 180).abs() <= 1
  }
}
