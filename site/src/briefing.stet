// The box's name and advice, and the running score.
import ./round { Round }
import ./wording { signed }

pub view Briefing(round: Round) {
  live level = round.day.level
  live card = round.scorecard()

  <div class="briefing">
    <div>
      <h2>{@level.title}</h2>
      <p class="muted">{@level.tip}</p>
    </div>
    <dl class="tally">
      <div><dt>"Score"</dt><dd>{@card.score} <small>" / {@level.most_points()}"</small></dd></div>
      <div class="luck"><dt>"Luck"</dt><dd>{signed(F64(@card.luck))}</dd></div>
    </dl>
  </div>
}
