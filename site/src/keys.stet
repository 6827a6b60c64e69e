// Keyboard shortcuts, which let the warden mark a bird without looking away from the flock.
import widgets/shortcuts { Command }
import ./game
import ./play/screens
import ./words { names }

type Order = rescue(Int) | mark(Int) | pause | guide

var listener = shortcuts.Listener()

pub fn press(event: KeyEvent) {
  order = @listener.press(event, commands()) else return

  // A held key would otherwise turn a mark or a pause on and off.
  if event.repeat { return }
  match order {
    :rescue(place) => game.rescue(place)
    :mark(place) => game.toggle_mark(place)
    :pause => game.toggle_pause()
    :guide => screens.open_guide()
  }
}

fn commands() -> List<Command<Order>> {
  var all: List<Command<Order>> = [Command { id: :guide, label: "Field guide", keys: "?" }]
  showing = screens.showing else return all
  if showing.verdict is not none { return all }
  all.push(Command { id: :pause, label: "Pause", keys: "p" })
  for place, name in names[..showing.round.birds.size] {
    initial = name.first_bytes(1).lower_ascii()
    all.push(Command { id: :rescue(place), label: "Rescue {name}", keys: "shift+{initial}" })
    all.push(Command { id: :mark(place), label: "Mark {name} as acting", keys: initial })
  }

  all
}
