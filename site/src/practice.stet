// The buttons that go back to the start of a stretch.
import ./review { Stretch }
import ./stage_in_view

pub view TryAgain(stretch: Stretch, ...button) {
  <button on.click={stage_in_view.go_back(stretch.index, :player)} ...>
    "Try again from here"
  </button>
}

pub view WatchErwin(stretch: Stretch, ...button) {
  <button on.click={stage_in_view.go_back(stretch.index, :erwin)} ...>
    "Watch Erwin from here"
  </button>
}
