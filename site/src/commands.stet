// The keyboard's shortcuts.
import widgets/shortcuts { Command }

import ./game { Speed }
import ./rules/castes { Caste }

pub type Action = order(Caste) | toggle_pause | change_speed | help

// The numbers follow the order of the cards.
pub const commands: List<Command<Action>> = [
  Command { id: :order(:cutter), label: "Order a cutter", keys: "1" },
  Command { id: :order(:carrier), label: "Order a carrier", keys: "2" },
  Command { id: :order(:gardener), label: "Order a gardener", keys: "3" },
  Command { id: :order(:hauler), label: "Order a hauler", keys: "4" },
  Command { id: :order(:queen), label: "Order a queen", keys: "5" },
  Command { id: :toggle_pause, label: "Play or pause", keys: "p" },
  Command { id: :change_speed, label: "Change speed", keys: "s" },
  Command { id: :help, label: "How to play", keys: "?" },
]

var listener = shortcuts.Listener()
pub var is_help_open = false

pub fn press(event: KeyEvent) {
  action = @listener.press(event, commands) else return

  // A held key acts once. The listener still sees its repeats, to keep them from the browser.
  if event.repeat { return }
  if action != :help and (game.is_on_title or game.is_over) { return }
  match action {
    :order(caste) => game.order(caste, 1)
    :toggle_pause => game.toggle_pause()
    :change_speed => game.play_at(Speed.all[(Int(game.speed) + 1) % Speed.all.size])
    :help => open_help()
  }
}

pub fn open_help() {
  if not game.is_paused { game.pause() }
  @is_help_open = true
}

pub fn close_help() { @is_help_open = false }
