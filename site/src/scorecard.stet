// The verdict on a day.

pub type Stars = Int where 0 <= it <= 3

// The earned points that a box is judged against: for never peeking, and for peeking as Erwin does.
pub data Benchmarks { idle: Int, erwin: Int }

// Each star takes this percentage of the way from never peeking to Erwin.
const star_percents = [35, 65, 90]

pub fn Benchmarks.star_marks(self) -> List<Int> {
  star_percents.map(percent => @idle + (max(@erwin - @idle, 1) * percent).ceil_div(100))
}

// Stars go by the earned points alone.
pub fn Benchmarks.stars_for(self, earned: Int) -> Stars {
  claim if earned <= @idle { result == 0 }
  claim if earned >= @erwin > @idle { result == 3 }

  // They come at exactly 35%, 65% and 90% of the way.
  spec gained = 100 * (earned - @idle)
  spec way = @erwin - @idle
  claim if way > 0 {
    (result >= 1) == (gained >= 35 * way)
      and (result >= 2) == (gained >= 65 * way)
      and (result == 3) == (gained >= 90 * way)
  }

  @star_marks().count(mark => earned >= mark)
}

pub proof fn earning_more_never_costs_a_star(benchmarks: Benchmarks, less: Int, more: Int) {
  require less <= more
  claim benchmarks.stars_for(less) <= benchmarks.stars_for(more)
}

pub type Scorecard { pub readonly score: Int, pub readonly earned: Int, pub readonly luck: Int }
  claim @earned + @luck == @score

pub fn Scorecard.new(score: Int, luck: Int) -> Scorecard {
  claim result.score == score and result.luck == luck

  Scorecard { score, earned: score - luck, luck }
}
