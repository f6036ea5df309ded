// The row of boxes to choose from.
import widgets/tabs
import ./boxes
import ./game
import ./progress
import ./stage_in_view
import ./stars { StarRow }

// Choosing a box leaves the focus on its tab, where Space would otherwise do nothing.
fn start_on_space(event: KeyEvent) {
  if event.key != " " or game.phase != :ready { return }
  event.prevent_default()
  stage_in_view.start(:player)
}

pub view Shelf() {
  <tabs.Tabs
    id="boxes"
    class="shelf"
    aria-label="Boxes"
    items={List.filled_by(boxes.strays_index + 1, index => index)}
    selected={game.box_index}
    on.select={if value != game.box_index { game.open_box(value) }}
    on.keydown={start_on_space(event)}
  >
    view label(index) {
      <span>
        if index == boxes.strays_index { "Strays" } else { "Box {index + 1}" }
      </span>
      <StarRow stars={progress.stars_of(boxes.title_of(index))}/>
    }
  </tabs.Tabs>
}
