// The end of the day: the score, split into what was earned and what was luck.
import ./boxes
import ./game
import ./guards
import ./practice { TryAgain }
import ./review { Stretch }
import ./round { Round }
import ./scorecard { Benchmarks, Scorecard }
import ./stage_in_view
import ./stars { StarRow }
import ./wording { signed }

// The report takes the focus itself, and at first the pointer's presses too, or one peek too many
// would press Play again.
pub view Report(round: Round, costliest: Stretch?) {
  live late_presses = guards.late_presses()
  live card = round.scorecard()
  live stars = round.stars()

  <section
    class="report"
    class.new={@late_presses.are_likely}
    aria-label="The day's report"
    tabindex="-1"
    autofocus
    on.keydown.space={if event.target_is_self { event.prevent_default() }}
  >
    <div class="summary">
      match @stars {
        none => {
          <h2>"That was a practice day."</h2>
          <p class="muted">
            if game.watcher == :erwin { "Erwin finished it. " }
            "The figures cover the whole day, and practice wins no stars."
          </p>
        }
        some(_) if game.watcher == :erwin => {
          <h2>"That's how Erwin does it."</h2>
          <p class="muted">
            "His luck changes from day to day, but the odds that he earns hardly do."
          </p>
        }
        some(stars) => {
          <StarRow stars={stars}/>
          <h2>{wording.verdict(@card, stars, round.day.level)}</h2>
          <p class="muted">
            "Stars go by the odds earned: how well you played the answers that you got."
          </p>
        }
      }
      if game.watcher == :erwin {
        <button class="primary" on.click={game.reset()}>"My turn"</button>
      } else {
        <WhatNext/>
      }
    </div>
    <div class="figures">
      <dl>
        <div class="earned"><dt>"Odds earned"</dt><dd>{@card.earned}</dd></div>
        <div class="luck"><dt>"Luck"</dt><dd>{signed(F64(@card.luck))}</dd></div>
        <div class="score">
          <dt>"Score, of {round.day.level.most_points()}"</dt><dd>{@card.score}</dd>
        </div>
      </dl>
      <Ruler
        card={@card}
        benchmarks={round.benchmarks}
        most={round.day.level.most_points()}
        shows_stars={not round.is_practice}
      />
    </div>
    <Costliest named={costliest}/>
  </section>
}

view Costliest(named: Stretch?) {
  <div class="costliest" class.named={named is not none}>
    if named is some(stretch) {
      <p>
        "The costliest stretch was " <b>{wording.times(stretch)}</b> ", which cost "
        <b>{wording.tenths(stretch.cost)}</b> ". {wording.advice(stretch.advice)}"
      </p>
      <TryAgain stretch={stretch}/>
    } else {
      <p class="muted">"No stretch cost 1.0 or more."</p>
    }
  </div>
}

view WhatNext() {
  <div class="row">
    <button on.click={game.reset()}>"Play again"</button>
    <button on.click={stage_in_view.start(:erwin)}>"Watch Erwin"</button>
    if game.box_index == boxes.strays_index {
      <button class="primary" on.click={game.open_box(boxes.strays_index)}>"More strays"</button>
    } else {
      <button class="primary" on.click={game.open_box(game.box_index + 1)}>"Next box"</button>
    }
  </div>
}

// The earned points are a bar from zero, and luck carries the end of it to the score.
view Ruler(card: Scorecard, benchmarks: Benchmarks, most: Int, shows_stars: Bool) {
  fn along(points: Int) -> F64 { 100.0 * F64(points.clamp(0, most)) / F64(most) }

  live luck_from = along(min(card.earned, card.score))

  <div
    class="ruler"
    style.--idle="{along(benchmarks.idle)}%"
    style.--erwin="{along(benchmarks.erwin)}%"
  >
    <p class="benchmark idle"><span>"Never peeking: {benchmarks.idle}"</span></p>
    <p class="benchmark erwin"><span>"Erwin, the expert: {benchmarks.erwin}"</span></p>
    <div class="idle-line"></div>
    <div class="erwin-line"></div>
    <div class="track">
      <div class="earned-bar" style.width="{along(card.earned)}%"></div>
      <div
        class="luck-bar"
        class.lost={card.luck < 0}
        style.left="{@luck_from}%"
        style.width="{along(max(card.earned, card.score)) - @luck_from}%"
      ></div>
    </div>
    if shows_stars {
      marks = benchmarks.star_marks()
      <div class="star-marks" style.--second="{along(marks[1])}%">
        for index, mark in marks key index {
          <div class="notch" style.left="{along(mark)}%"></div>
          <p class="star-mark" class.reached={card.earned >= mark} style.--own="{along(mark)}%">
            "★" <span>{mark}</span>
          </p>
        }
      </div>
    }
  </div>
}
