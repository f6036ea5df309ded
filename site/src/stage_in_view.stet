// The two ways into a day, each of which brings the stage into view. stage.css leaves room under it
// for the controls.
import ./game { Watcher }

// On a phone held sideways, the header can fill the screen. stage.css has the same widths.
const sideways_widths = "(min-width: 560px) and (max-width: 1100px)"

// Narrower and wider screens stay where the player has scrolled them.
pub fn start(watcher: Watcher) {
  game.start(watcher)
  if Window.matches_media(sideways_widths) { scroll() }
}

// On any screen, the button may be far down the page, and the stage is near the top.
pub fn go_back(stretch: Size, watcher: Watcher) {
  game.go_back(stretch, watcher)
  scroll()
}

fn scroll() { Window.scroll_into_view("stage") }
