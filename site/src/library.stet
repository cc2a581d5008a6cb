// The player's courses in the browser's storage, and which course is chosen. Each has a key of its
// own there, so that damage to one, or another tab's save, can't touch the rest.
import page
import router
import storage
import widgets/dialog
import widgets/toasts

import ./game
import ./rules/course { Course }
import ./rules/design { Design }
import ./rules/link { read_link }
import ./rules/shelf { AlreadyListed, Shelf, ShelfEntry }

const prefix = "course/"

pub var shelf = Shelf.of(stored_entries())

// It's none while the course that's shown isn't one of the player's own.
var chosen_key: Text? = none

pub live chosen = if @chosen_key is some(key) { @shelf.at(key) } else { none }

// The course that's shown, if it came by a link and hasn't been kept.
pub live guest = if game.race.course is :made(design) and @chosen_key is none {
  some(design)
} else {
  none
}

pub live link = read_link(router.url)

live other_tabs = storage.watch(prefix, on.outside_change: read_again())

fn stored_entries() -> List<ShelfEntry> {
  keys = Storage.keys(:local).filter(key => key.starts_with(prefix))
  keys.filter_map(key => ShelfEntry.from_saved(key, try Storage.get(:local, key)))
}

fn read_again() { @shelf = Shelf.of(stored_entries()) }

// A layout that's in the list goes by the name that it has there.
pub fn choose(course: Course) {
  listed = if course is :made(design) { @shelf.holding(design.plan) } else { none }
  @chosen_key = listed?.key
  game.show(if listed is some(entry) { :made(entry.design) } else { course })

  // A link stays in the address only while its course is a guest, which a reload would lose.
  if @link != :plain and @guest is none { router.replace("/") }
}

task open_link {
  if @link is :course(design) { choose(:made(design)) }
}

// Why a course wasn't saved, in words for the player.
pub data NotSaved { reason: Text }

// Saves a course, and chooses it. `replacing` is the key of the one that's being edited, if any.
pub fn save(design: Design, replacing: Text? = none) {
  // Another tab may have saved this layout too lately for this one to have heard.
  read_again()
  entry = @shelf.entry_for(
    replacing else (prefix + page.uuid()),
    design,
  ) catch AlreadyListed(other) {
    fail NotSaved { reason: "Not saved: this layout is already listed, as “{other.name}”." }
  }

  if not Storage.set(:local, entry.key, entry.saved_text()) {
    fail NotSaved { reason: "Saving failed: the browser's storage is full, or switched off." }
  }

  read_again()
  choose(:made(design))
}

// The chosen course can be removed, or edited in another tab, and a guest can be kept there. A race
// goes on over the layout that it began on.
task follow_chosen {
  run while game.phase == :demonstration
  restart on @shelf

  if @chosen is some(entry) {
    if game.race.course != :made(entry.design) { choose(:made(entry.design)) }
  } else if @chosen_key is not none {
    choose(:valley)
  } else if @guest is some(design) and @shelf.holding(design.plan) is not none {
    choose(:made(design))
  }
}

pub action ask_to_remove(entry: ShelfEntry) {
  skip if running

  is_sure = await dialog.confirm(
    "Remove “{entry.design.name.text}”?",
    detail: "Your best race on it is kept, and shows again if the same layout comes back.",
    accept: "Remove",
    is_destructive: true,
  )
  if is_sure { remove(entry.key) }
}

fn remove(key: Str) {
  plan = @shelf.at(key)?.design.plan

  // If two tabs saved this layout at once, the copy that isn't listed has to go too.
  for stored in stored_entries() {
    if stored.key != key and stored.design.plan != plan { continue }
    if not Storage.set(:local, stored.key, none) {
      toasts.show("The browser wouldn't remove that course.", kind: :error)
    }
  }

  read_again()
}
