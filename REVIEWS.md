# Reviews

## 2027-01-09, at 6249c77: no bug found

**Tried,** on the built page in Chromium, with a mouse, keys and an emulated touch screen:
- Skipping through every box, as the player and as Erwin. Double clicks and taps, held keys, S in the
  help, a change of box or speed during a skip, and taps that go on after the close.
- Sixteen days of random peeks, waits and skips, half of them practice, against a model written for
  this review. The chances, stops, peeks left and scores all agreed, and the costs added up.
- 2,184 answers of running cats. Each used the chance on the screen, and they fell as often as it said.
- The controls and duty pills at 25 widths from 320 to 1280 px. Nothing overlaps or is cut off, and
  the controls are no taller than before Skip.
- Storage that's full (the page says so) or cut short (it starts afresh).

In a scratch copy, I also planned 200 boxes of strays, in which Erwin always beat never peeking by
151 or more, and planted nine slips. The proofs refused five. The other four were in parts that are
only tested, and README.md now says so more plainly.

### For the owner to decide

None of these breaks a rule as it's written.

1. **On a slow device, Skip is hardly quicker than 2×.** Box 6 from 8:00 to 9:30 takes 0.7 s by Skip
   and 2.2 s at 2×, at 60 frames a second. With the processor slowed to about 19 frames a second, it
   takes 2.3 s and 2.7 s. The ticket says that 2× isn't enough. This bears on README.md's open question.
2. **S pressed twice can skip twice, where a double click skips once.** In Box 1, paused at 14:56, two
   presses 0.1 s apart leave the day at 17:30, past the stop at 15:00. The ticket only names a double
   click and a held key, but the lost hours can't be had back until the day is over.
3. **During a skip, the page can still say "Press the box or Space to peek", though that does nothing.**
   Start Box 1, click Skip and press Space on the way: 14 peeks are left. README.md gives that rule,
   but the help doesn't.
4. **Space on the Skip button spends a peek, and doesn't skip.** In the player's day, Space peeks
   wherever the focus is, so someone who tabs to Skip has to use Enter or S.
5. **The dice can decide the stars.** In Box 1, one peek at 12:20 wins three stars if it finds Mochi
   awake (3% chance, 186 earned), and none if it doesn't (65 earned). README.md names this gap, and
   an earlier ticket settled that it stays.

## 2027-01-09, at f3c2b0d: one small bug, in the report's layout

**Tried,** on the built page in Chromium, where the review above didn't look. Touch was emulated.
- Erwin's judgment, against a planner written for this review: 50 days in all six boxes and four of
  strays, with peeks off his marks, on and beside stops, and late in the day. Forty were practice, gone
  back into four times in a row, and Erwin finished half of those. Every luck, cost, piece of advice,
  score and star agreed, as did Erwin's benchmark and his own peeks. Practice saved nothing.
- Pressing twice, 0.12 and 0.3 s apart, by mouse, finger and Enter, on the buttons that start, end or
  go back into a day, and on the help's. None spent a peek. Also held keys, keys in the help, where the
  focus goes at the close, and sorting the notebook.
- Stars won in two tabs, storage that's forbidden (the page says so), and leaving and coming back.
- The report on phones, for every box and 140 of strays. Short and sideways screens, large text and
  high contrast.

### The bug

**On a phone, the report's figures are printed over one another.**
- **Input:** at 360 px wide, open Strays, start the day and let it end. Press "More strays" and repeat,
  until Erwin's benchmark is less than about a quarter of the day's points above never peeking.
- **Right answer:** the three star marks can each be read. They're the only place where the page says
  how many points the next star takes.
- **What it did:** with benchmarks of 409 and 592 out of 900, the marks 474, 528 and 574 overprint as
  one smear, and the middle one can't be read. Of 100 boxes of strays, the marks overlapped in 17 at
  320 px, 9 at 360 px and 6 at 390 px, by up to 11 px. For a test, the strays of seed 90 have marks
  closer still: 544, 592 and 632, out of 900.
- **It's milder in the fixed boxes,** at 320 px. Box 6's marks read "572 660732". Erwin's line runs
  through the figure in Box 3's "Never peeking: 179", and it crosses that label in 48 of the 100 strays
  at 360 px. In Box 6, a luck of +122 runs into the "=" after it.

### For the owner to decide

None of these breaks a rule as it's written.

1. **Swiping on the cats to scroll spends a peek, and doesn't scroll.** At 390 × 664, Box 6's waves are
   all behind the controls or below them, so a player has to scroll. Pause, and swipe up from the middle
   of the screen: a peek is gone, and the page hasn't moved. It's deliberate, but neither README.md nor
   the help says so.
2. **On a phone held sideways, the day starts with the cats out of sight.** At 667 × 331 or 844 × 340,
   the header and the controls fill the screen, and Peek works with no chance readable. The dials and
   the waves don't fit on the screen together.
3. **In a light high-contrast theme, the waves vanish.** With forced colors, they're near white on
   white. The eyes for peeks left go too, and stars that haven't been won look filled.
4. **A box of strays can't be had back.** Choose another box, by a click or an arrow key on the tabs,
   and the day is dropped without a question. Strays then has new cats.
5. **P doesn't pause on a Russian keyboard layout,** where that key gives "з". The button still works.
6. **With the browser's text at 150%, a phone's labels spill.** At 375 px in Box 6, "Resume" outgrows
   its button, and the shelf's stars run together in one row.

The test that peeking at strays is worth a fifth of the points holds for its 25 seeds, but not for all.
Seed 90 gives 160 of 900. Nothing promises that to a player.
