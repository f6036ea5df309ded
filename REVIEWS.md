# Reviews

## 2027-01-09, at 6249c77: no bug found

**Tried,** on the built page in Chromium, with a mouse, keys and an emulated touch screen:
- Skipping through every box, as the player and as Erwin. Double clicks and taps, held keys, S in the
  help, a change of box or speed during a skip, and taps that go on after the close.
- Sixteen days of random peeks, waits and skips, half of them practice, against a model written for
  this review. The chances, stops, peeks left and scores all agreed, and the costs added up.
- 2,184 answers of running cats. Each used the chance on the screen, and they fell as often as it said.
- The controls and duty pills at 25 widths from 320 to 1280 px. Nothing overlaps or is cut off, and
  the controls are no taller than before Skip.
- Storage that's full (the page says so) or cut short (it starts afresh).

In a scratch copy, I also planned 200 boxes of strays, in which Erwin always beat never peeking by
151 or more, and planted nine slips. The proofs refused five. The other four were in parts that are
only tested, and README.md now says so more plainly.

### For the owner to decide

None of these breaks a rule as it's written.

1. **On a slow device, Skip is hardly quicker than 2×.** Box 6 from 8:00 to 9:30 takes 0.7 s by Skip
   and 2.2 s at 2×, at 60 frames a second. With the processor slowed to about 19 frames a second, it
   takes 2.3 s and 2.7 s. The ticket says that 2× isn't enough. This bears on README.md's open question.
2. **S pressed twice can skip twice, where a double click skips once.** In Box 1, paused at 14:56, two
   presses 0.1 s apart leave the day at 17:30, past the stop at 15:00. The ticket only names a double
   click and a held key, but the lost hours can't be had back until the day is over.
3. **During a skip, the page can still say "Press the box or Space to peek", though that does nothing.**
   Start Box 1, click Skip and press Space on the way: 14 peeks are left. README.md gives that rule,
   but the help doesn't.
4. **Space on the Skip button spends a peek, and doesn't skip.** In the player's day, Space peeks
   wherever the focus is, so someone who tabs to Skip has to use Enter or S.
5. **The dice can decide the stars.** In Box 1, one peek at 12:20 wins three stars if it finds Mochi
   awake (3% chance, 186 earned), and none if it doesn't (65 earned). README.md names this gap, and
   an earlier ticket settled that it stays.
