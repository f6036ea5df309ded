// How to play, and the physics behind it.
import widgets/dialog
import widgets/shortcuts
import ./keys

pub view Help(on.close) {
  <dialog.Dialog class="help" aria-label="How it works" on.close={on.close()}>
    <h2 tabindex="-1" autofocus>"How it works"</h2>
    <div class="parts">
      <div>
        <h3>"The arrow"</h3>
        <p>
          "Left alone, a cat's arrow turns steadily from asleep to awake and back. The higher its "
          "tip, the likelier a peek is to find the cat awake: the chance is sin²(θ/2), to the nearest "
          "percent. An atom in a laser beam does the same, and that's called a Rabi oscillation."
        </p>
        <h3>"The peek"</h3>
        <p>
          "A peek rolls a hundred-sided die for each cat, against the chance on the screen, and snaps "
          "its arrow to the answer. Half the wait is only about a quarter of the risk, so frequent "
          "peeks tend to hold a cat still. That's the quantum Zeno effect, which was seen in "
          "beryllium ions in 1990."
        </p>
        <p>
          "While paused, slide a finger from the cats to scroll, or tap to peek as your finger lifts. "
          "While the day runs, a peek can't wait for a slide, so it comes as your finger lands."
        </p>
        <h3>"The score"</h3>
        <p>
          "Each nap or meal pays up to 100 points: the cat's average chance of being asleep for the "
          "nap, or awake for the meal. You don't have to peek to collect them."
        </p>
        <shortcuts.Sheet commands={keys.commands}/>
      </div>
      <div>
        <h3>"Odds and luck"</h3>
        <p>
          "Erwin has worked out the best way to play from every position, on five-minute marks. A "
          "peek's luck is how much more he could make of the answer that you got than of the average "
          "answer. It averages zero over many days, and what's left of your score is the odds that "
          "you earned. Some answers leave more to waste than others, so the same peeks can earn "
          "different stars."
        </p>
        <h3>"The review"</h3>
        <p>
          "Peeks cut a day into stretches. A stretch's cost is what Erwin could expect from its "
          "start, less the points gathered in it, less what he could expect after the peek that ends "
          "it, on average. So that peek's answer never changes it. The costs add up to the gap between "
          "his odds and yours, give or take rounding. Peeking between his marks can make one negative."
        </p>
        <h3>"Practice"</h3>
        <p>
          "After a day, go back to any stretch that had a peek left. “Try again from here” gives you "
          "the day just as it was, paused, and new peeks throw fresh dice. “Watch Erwin from here” has "
          "him play on. Either is a practice day, which wins no stars."
        </p>
        <h3>"Skipping"</h3>
        <p>
          "Skip hurries to the next start or end of a nap or meal, and pauses there. With none of "
          "those left, or no peeks, it finishes the day. It scores the same as waiting."
        </p>
      </div>
    </div>
    <button class="primary" on.click={on.close()}>"Back to the cats"</button>
  </dialog.Dialog>
}
