// Where the odds went. Peeks cut a day into stretches, and each costs whatever it gave up of what
// Erwin could have expected from its start.
import ./clock { Tick }
import ./day { Day }
import ./planner { Planner, expected }
import ./position { position_after }

// Costs are kept just as they're shown, in tenths of a point, so that they add up exactly.
pub type Tenths = Int

// A stretch that costs less than a point isn't worth naming.
const least_named_cost: Tenths = 10

// What Erwin would have done from a stretch's start.
pub type Advice = peek_at(Tick) | look_away | no_peeks_left

// `index` is also the number of peeks that came before it.
pub data Stretch { key index: Size, from: Tick, to: Tick, cost: Tenths, advice: Advice }

pub type Review { pub readonly stretches: List<Stretch>, pub readonly rounding: Tenths }

// `gap` is Erwin's benchmark, less the odds earned.
pub fn Review.new(planner: Planner, day: Day, gap: Int) -> Review {
  claim result.stretches.size == day.peeks.size + 1
  claim every index, stretch in result.stretches { stretch == stretch_of(planner, day, index) }
  claim result.stretches.sum(stretch => stretch.cost) + result.rounding == 10 * gap

  stretches = List.filled_by(day.peeks.size + 1, index => stretch_of(planner, day, index))
  Review { stretches, rounding: 10 * gap - stretches.sum(stretch => stretch.cost) }
}

pub fn Review.costliest(self) -> Stretch? {
  claim (result is none) == @stretches.all(stretch => stretch.cost < 10)

  // No stretch costs more, and every earlier one costs less.
  claim if result is some(named) {
    any index, stretch in @stretches {
      stretch == named
        and @stretches.all(other => other.cost <= named.cost)
        and @stretches[..index].all(earlier => earlier.cost < named.cost)
    }
  }

  worst = try @stretches.max_by(stretch => stretch.cost)
  if worst.cost >= least_named_cost { worst } else { none }
}

fn stretch_of(planner: Planner, day: Day, index: Size) -> Stretch {
  require index <= day.peeks.size
  claim result.index == index
  claim result.from == if index == 0 { day.level.opens } else { day.peeks[index - 1].at }
  claim result.to == if index == day.peeks.size { day.level.closes } else { day.peeks[index].at }
  claim (result.advice == :no_peeks_left) == (index == day.level.allowance)

  start = position_after(day, index)
  is_last = index == day.peeks.size
  to = if is_last { day.level.closes } else { day.peeks[index].at }
  plan = planner.plan(start)
  wait = planner.wait(start, to)
  afterward = if is_last {
    0.0
  } else {
    expected(planner.worths_at(to, start.peeks_left - 1), wait.likelihoods)
  }

  Stretch {
    index,
    from: start.tick,
    to,
    cost: in_tenths(plan.worth - wait.points - afterward),
    advice: advice_for(start.peeks_left, plan.peek_at),
  }
}

table advice_for(peeks_left: Size, next_peek: Tick?) -> Advice {
  0 | _          => :no_peeks_left
  _ | none       => :look_away
  _ | some(tick) => :peek_at(tick)
}

fn in_tenths(points: F64) -> Tenths {
  (points * 10.0).round().to_int() else panic("a position's worth is a number")
}

// Two days that were the same until a stretch began, and that end it at the same time, have the
// same cost and advice for it, whatever its closing peek found and whatever came later.
pub proof fn a_cost_has_no_hindsight(planner: Planner, one: Day, other: Day, index: Size) {
  require identical(one.level, other.level), index < one.peeks.size, index < other.peeks.size
  require one.peeks[..index] == other.peeks[..index], one.peeks[index].at == other.peeks[index].at
  claim if stretch_of(planner, one, index) returns first {
    if stretch_of(planner, other, index) returns second { first == second }
  }
}
