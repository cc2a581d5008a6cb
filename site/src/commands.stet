// The keyboard's shortcuts. The keys that steer are held down, and are in controls.stet.
import widgets/shortcuts { Command }

import ./controls
import ./game
import ./help
import ./sound

pub type Action = whistle | pause | restart | sound | help

pub const all: List<Command<Action>> = [
  Command { id: Action.whistle, label: "Whistle, once a race", keys: "w" },
  Command { id: Action.pause, label: "Pause or resume", keys: "p" },
  Command { id: Action.restart, label: "Start the race afresh", keys: "r" },
  Command { id: Action.sound, label: "Sound on or off", keys: "m" },
  Command { id: Action.help, label: "How to play", keys: "?" },
]

var listener = shortcuts.Listener()

fn action_of(
  edit keys: shortcuts.Listener,
  event: KeyEvent,
  is_steering: Bool,
  is_making: Bool = false,
) -> Action? {
  // Steering goes by a key's place, and a shortcut by its letter. Whatever the layout, a key that's
  // steering the leader does nothing else.
  claim if is_steering and controls.steers(event) { result is none }

  // In the maker, no shortcut starts a race, and typing a name sets off none.
  claim if is_making { result != :restart }
  claim if event.in_text_field { result is none }

  if event.repeat or event.in_text_field or (is_steering and controls.steers(event)) { return none }
  chosen = keys.press(event, all)
  if is_making and chosen == :restart { none } else { chosen }
}

pub fn press(event: KeyEvent) {
  chosen =
    action_of(edit @listener, event, game.is_steering, is_making: game.phase == :making) else return
  match chosen {
    :whistle => game.whistle()
    :pause => game.toggle_pause()
    :restart => game.start()
    :sound => sound.toggle()
    :help => help.open()
  }
}
