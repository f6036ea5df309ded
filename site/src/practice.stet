// The buttons that go back to the start of a stretch.
import ./game { Watcher }
import ./review { Stretch }

// The button may be far down the page, and the box is near the top.
fn go_back(stretch: Stretch, watcher: Watcher) {
  game.go_back(stretch.index, watcher)
  Window.scroll_into_view("stage")
}

pub view TryAgain(stretch: Stretch, ...button) {
  <button on.click={go_back(stretch, :player)} ...>"Try again from here"</button>
}

pub view WatchErwin(stretch: Stretch, ...button) {
  <button on.click={go_back(stretch, :erwin)} ...>"Watch Erwin from here"</button>
}
