// The keyboard's shortcuts.
import widgets/shortcuts { Command }
import ./game
import ./guards { SkipGuard }

pub type Shortcut = peek | pause | skip | reset

pub const commands: List<Command<Shortcut>> = [
  Command { id: :peek, label: "Peek", keys: "space" },
  Command { id: :pause, label: "Pause or resume", keys: "p" },
  Command { id: :skip, label: "Skip", keys: "s" },
  Command { id: :reset, label: "Start over", keys: "r" },
]

var listener = shortcuts.Listener()
var skip_guard = SkipGuard()

// During the player's day, Space peeks wherever the focus is. At other times it's left to the
// focused button.
live usable =
  commands.filter(command => command.id != :peek or (game.is_under_way and game.watcher == :player))

pub fn press(event: KeyEvent) {
  if guards.drop_if_held(event) { return }
  shortcut = @listener.press(event, @usable) else return
  match shortcut {
    :peek => game.peek()
    :pause => game.toggle_pause()
    :skip => if game.can_skip and @skip_guard.admits(event.time_stamp) { game.skip() }
    :reset => game.reset()
  }
}
