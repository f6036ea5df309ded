// The keyboard's shortcuts.
import widgets/shortcuts { Command }
import ./game
import ./second_presses { is_too_soon }

pub type Shortcut = peek | pause | skip | reset

pub const commands: List<Command<Shortcut>> = [
  Command { id: :peek, label: "Peek", keys: "space" },
  Command { id: :pause, label: "Pause or resume", keys: "p" },
  Command { id: :skip, label: "Skip", keys: "s" },
  Command { id: :reset, label: "Start over", keys: "r" },
]

var listener = shortcuts.Listener()
var skipped_at: F64? = none

// During the player's day, Space peeks wherever the focus is. At other times it's left to the
// focused button.
live usable =
  commands.filter(command => command.id != :peek or (game.is_under_way and game.watcher == :player))

pub fn press(event: KeyEvent) {
  // A key that's held down would spend every peek in a second.
  if event.repeat {
    if event.key is " " | "Enter" { event.prevent_default() }
    return
  }

  shortcut = @listener.press(event, @usable) else return
  match shortcut {
    :peek => game.peek()
    :pause => game.toggle_pause()
    :skip => skip(event.time_stamp)
    :reset => game.reset()
  }
}

// A short skip is over before the second of two quick presses, which would then pass its stop.
fn skip(now: F64) {
  if not game.can_skip or is_too_soon(@skipped_at, now) { return }
  @skipped_at = now
  game.skip()
}
