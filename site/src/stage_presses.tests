import test_tabs { BrowserTab, css, wait }
import ./helpers/playing { start_day, wait_for_time }
import ./helpers/reading { peeks_left, scrolled }

with test_tabs

const peppers_dial = css("[aria-label=Pepper] .dial")

// The last box on a phone that's too short for its waves. The day is running.
fn last_box_at(time: Str) -> BrowserTab {
  tab = start_day(box: 6, speed: :fast, is_touch: true)
  tab.resize(390, 664)
  wait_for_time(tab, time)
  tab
}

// Whether the latest peek was at this time, and went by these chances of being awake.
fn peeked_at(tab: BrowserTab, time: Str, chances: [Int]) -> Bool {
  latest = tab.texts(css(".latest"))[0]
  for index, cat in ["Mochi", "Pepper", "Fizz"] {
    if not latest.contains("{cat} awake ({chances[index]}% chance)")
        and not latest.contains("{cat} asleep ({100 - chances[index]}% chance)") {
      return false
    }
  }

  latest.starts_with("{time} ")
}

test "while paused, a slide from the cats scrolls and spends nothing, and then a tap peeks" {
  set_time_limit(120s)
  tab = last_box_at("9:30")
  tab.press("p")
  tab.finger_down(peppers_dial, 50.0, 60.0)
  tab.finger_move(peppers_dial, 50.0, -90.0)
  tab.finger_up()
  expect scrolled(tab) > 100.0 and peeks_left(tab) == 14.0
  expect tab.texts(css(".chance.awake")) == ["50% awake", "85% awake", "100% awake"]
  wait(1s)
  tab.finger_down(peppers_dial, 50.0, 60.0)
  expect peeks_left(tab) == 14.0
  tab.finger_up()
  expect peeks_left(tab) == 13.0 and peeked_at(tab, "9:30", [50, 85, 100])
}

test "while the day runs, a finger peeks as it lands, even if the day is paused before it lifts" {
  set_time_limit(120s)
  tab = last_box_at("9:30")
  tab.finger_down(peppers_dial, 50.0, 60.0)
  expect peeks_left(tab) == 13.0 and peeked_at(tab, "9:30", [50, 85, 100])
  wait(1s)
  if each(false, true) { tab.press("p") }
  tab.finger_up()
  expect peeks_left(tab) == 13.0 and peeked_at(tab, "9:30", [50, 85, 100])
}

test "while the day runs, two fingers are two peeks as they land, and none as they lift" {
  tab = start_day(is_touch: true)
  tab.resize(390, 664)
  wait(1s)
  tab.finger_down(css(".box"), 40.0, 40.0)
  tab.finger_down(css(".dial"), 40.0, 40.0, finger: 2)
  expect peeks_left(tab) == 12.0
  tab.finger_up()
  tab.finger_up(finger: 2)
  expect peeks_left(tab) == 12.0
}

// What a finger can do on a paused day, and the peeks that it should spend.
table Gesture      | peeks: Int {
  tap              | 1
  unsteady_tap     | 1
  long_tap         | 1
  two_finger_tap   | 2
  slide_up         | 0
  slide_down       | 0
  slide_across     | 0
  slide_and_return | 0
  pinch            | 0
  interrupted      | 0
}

// The first finger has landed at 30, 10 in `part`.
fn finish(tab: BrowserTab, gesture: Gesture, part: Str) {
  match gesture {
    :tap => {}
    :unsteady_tap => tab.finger_move(part, 34.0, 14.0)
    :long_tap => wait(1s)
    :two_finger_tap | :pinch => {
      tab.finger_down(peppers_dial, 60.0, 80.0, finger: 2)
      if gesture == :pinch { tab.finger_move(peppers_dial, 160.0, 180.0, finger: 2) }
      tab.finger_up(finger: 2)
    }
    :slide_up => tab.finger_move(part, 30.0, -40.0)
    :slide_down => tab.finger_move(part, 30.0, 60.0)
    :slide_across => tab.finger_move(part, 80.0, 10.0)
    :slide_and_return => {
      tab.finger_move(part, 80.0, 10.0)
      tab.finger_move(part, 30.0, 10.0)
    }
    :interrupted => {
      tab.cancel_touch()
      return
    }
  }

  tab.finger_up()
}

test "however a day came to be paused, only a finger's tap spends a peek, and not until it lifts" {
  set_time_limit(120s)
  part = css(each(".station:first-child header", ".station:first-child .box", ".latest"))
  tab = last_box_at("9:20")
  tab.press(each("p", "s"))
  wait(1s)
  for gesture in Gesture.all {
    before = peeks_left(tab)
    tab.finger_down(part, 30.0, 10.0)
    expect peeks_left(tab) == before
    finish(tab, gesture, part)
    wait(1s)
    expect peeks_left(tab) == before - F64(gesture.peeks)
  }
}

test "while paused, the mouse on the cats and a finger on Peek still peek as they go down" {
  set_time_limit(120s)
  tab = last_box_at("8:30")
  tab.press("p")
  tab.hover(peppers_dial)
  tab.pointer_down()
  expect peeks_left(tab) == 13.0
  tab.pointer_up()
  tab.finger_down("Peek", 50.0, 20.0)
  expect peeks_left(tab) == 12.0
  tab.finger_up()
  expect peeks_left(tab) == 12.0
}

// P resumes the day under the finger, and S has it land on the way to a stop.
test "a finger spends nothing as it lifts unless the day has been paused since it landed" {
  set_time_limit(120s)
  (before, during) = each(("p", "p"), ("p", "s"), ("s", "shift"))
  tab = last_box_at("8:30")
  tab.press(before)
  tab.finger_down(peppers_dial, 50.0, 60.0)
  tab.press(during)
  wait(2s)
  tab.finger_up()
  expect peeks_left(tab) == 14.0
}
