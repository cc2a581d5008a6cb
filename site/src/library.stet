// The player's courses in the browser's storage, and which course is chosen. Each has a key of its
// own there, so that damage to one, or another tab's save, can't touch the rest.
import storage

import ./game
import ./rules/course { Course }
import ./rules/shelf { Entry, Shelf }

const prefix = "course/"

pub var shelf = read_shelf()

// It's none while the course that's shown isn't one of the player's own.
var chosen_key: Text? = none

pub live chosen = if @chosen_key is some(key) { @shelf.at(key) } else { none }

live other_tabs = storage.watch(prefix, on.outside_change: read_again())

fn read_shelf() -> Shelf {
  keys = Storage.keys(:local).filter(key => key.starts_with(prefix))
  Shelf.of(keys.filter_map(key => Entry.from_saved(key, try Storage.get(:local, key))))
}

fn read_again() { @shelf = read_shelf() }

// A layout that's in the list goes by the name that it has there.
pub fn choose(course: Course) {
  listed = if course is :made(design) { @shelf.holding(design.plan) } else { none }
  @chosen_key = listed?.key
  game.show(if listed is some(entry) { :made(entry.design) } else { course })
}

// Another tab can edit or remove the chosen course. A race goes on over the layout that it began
// on.
task follow_chosen {
  run while game.phase == :demonstration
  restart on @shelf

  if @chosen is some(entry) {
    if game.race.course != :made(entry.design) { choose(:made(entry.design)) }
  } else if @chosen_key is not none {
    choose(:valley)
  }
}
