import test_tabs { BoundingBox, BrowserTab, css, wait }
import ./helpers/playing { peek_at, start_day, wait_for_report }
import ./helpers/reading { number_in }
import ./strays { Seeds }

with test_tabs

type FixedSeed { seed: Int }

FixedSeed is Seeds {
  fn draw(self) -> Int { @seed }
}

// Whether there's 4 px between them from side to side, or else one is above the other.
fn are_clear(first: BoundingBox, second: BoundingBox) -> Bool {
  not second.overlaps(BoundingBox {
    x: first.x - 4.0,
    y: first.y + 0.1,
    width: first.width + 8.0,
    height: first.height - 0.2,
  })
}

// Where these points come on the ruler.
fn along(tab: BrowserTab, points: F64) -> F64 {
  track = tab.bounding_box(css(".track"))
  most = number_in(tab.texts(css(".score dt"))[0].replace("Score, of ", ""))
  track.x + track.width * points / most
}

test "on a phone, the ruler's lines are at their points, and its marks and labels are apart"
    with Seeds = FixedSeed { seed: 90 } {
  set_time_limit(120s)
  (box, marks, idle, erwin) =
    each((3, "235 283 323", 179, 339), (6, "572 660 732", 470, 761), (7, "544 592 632", 488, 648))
  tab = start_day(box: box, speed: :fast)
  wait_for_report(tab)
  for width in [320, 360, 390] {
    tab.resize(width, 700)
    expect tab.texts(css(".star-mark span")).join(" ") == marks
    expect tab.texts(css(".benchmark")) == ["Never peeking: {idle}", "Erwin, the expert: {erwin}"]
    [first, second, third] = tab.bounding_boxes(css(".star-mark")) else panic("there are three")
    expect are_clear(first, second) and are_clear(second, third)
    label = tab.bounding_box(css(".idle span"))
    expect label.x >= along(tab, 0.0) and label.x + label.width + 4.0 <= along(tab, F64(erwin))
    for (line, points) in [
      (".idle-line", F64(idle)),
      (".erwin-line", F64(erwin)),
      (".notch:first-child", number_in(marks)),
    ] {
      expect tab.bounding_box(css(line)).x.is_near(along(tab, points), 1.0)
    }
  }
}

// The first 13 peeks are sure, and it starts over until the last one has this luck.
fn play_for_luck(tab: BrowserTab, time: Str, luck: Str) {
  loop {
    tab.press("p")
    wait(500ms)
    for _ in 0..13 { tab.press("space") }
    tab.press("p")
    peek_at(tab, time)
    if tab.texts(css(".tally .luck dd")) == [luck] { break }
    tab.press("r")
    tab.press_in("Start the day", "enter")
  }

  wait_for_report(tab)
}

// The "=" is between the luck and the score, and is about half as wide as they are tall.
fn expect_room_for_the_sum(tab: BrowserTab) {
  [_, luck, score] = tab.bounding_boxes(css(".report dd")) else panic("there are three")
  expect not tab.overflows_horizontally(css(".report dl, .report dd, .report dt"))
  expect score.x - (luck.x + luck.width) >= luck.height / 2.0 + 8.0
}

test "a luck of three digits is clear of the equals sign" {
  set_time_limit(240s)
  (time, luck) = each(("9:28", "+122"), ("8:48", "−122"))
  tab = start_day(box: 6, speed: :fast)
  play_for_luck(tab, time, luck)
  expect tab.texts(css(".report .luck dd")) == [luck]
  for width in [320, 360, 390, 961, 1280] {
    tab.resize(width, 700)
    expect_all_to_stand_clear(tab)
  }
}

const words_and_figures = css(
  ".summary > :not(.row), .report :is(button, dt, dd), .benchmark span, .star-mark, .costliest p"
)

// Erwin's line comes down from the top of his label, and the other from the foot of its own.
fn expect_all_to_stand_clear(tab: BrowserTab) {
  (report, track) = (tab.bounding_box(css(".report")), tab.bounding_box(css(".track")))
  [idle, erwin] = tab.bounding_boxes(css(".benchmark span")) else panic("there are two")
  values = tab.texts(css(".benchmark")).map(text => number_in(text.cut_last(' ').1 else text))
  var drawn: List<BoundingBox> = [track]
  for (points, y) in [(values[0], idle.y + idle.height), (values[1], erwin.y)] {
    drawn.push(BoundingBox { x: along(tab, points), y, width: 0.1, height: track.y - y })
  }

  for part in tab.bounding_boxes(words_and_figures) {
    expect report.x <= part.x and part.x + part.width <= report.x + report.width
    expect drawn.all(other => are_clear(part, other))
    drawn.push(part)
  }

  expect not tab.overflows_horizontally(css("html"))
  expect_room_for_the_sum(tab)
}

fn expect_a_clear_report(box: Int) {
  tab = start_day(box: box, speed: :fast)
  wait_for_report(tab)
  for width in [320, 340, 360, 390, 440, 667, 960, 961, 1280] {
    tab.resize(width, 700)
    expect_all_to_stand_clear(tab)
  }
}

test "in every box and at every width, all that the report says stands clear" {
  set_time_limit(120s)
  expect_a_clear_report(each(1..=6))
}

// Of the first 400 seeds, these have the closest marks, and the lowest and highest benchmarks.
test "it stands clear in the most crowded strays too"
    with Seeds = FixedSeed { seed: each(90, 79, 338, 261, 94) } {
  set_time_limit(120s)
  expect_a_clear_report(7)
}
