// The sheet that explains the game.
import widgets/dialog
import widgets/shortcuts

import ./commands
import ./game

var is_open = false

pub fn open() {
  game.pause()
  @is_open = true
}

pub view Help() {
  if @is_open {
    <dialog.Dialog class="help" aria-labelledby="help-title" on.close={@is_open = false}>
      <h2 id="help-title" tabindex="-1" autofocus>"How to lead pigeons"</h2>
      <p>
        <strong>"Steer the white bird. "</strong>
        "It flies toward your pointer or finger, so keep that well ahead. Or turn gently with ← and →, "
        "and add ↓ to turn hard. A, D and S do the same. The dots ahead go red in a hard turn."
      </p>
      <p>
        <strong>"Pass through each ring. "</strong>
        "Every bird weighs its neighbors against its home. Inside its loft's ring, home wins."
      </p>
      <p>
        <strong>"Turn between the rings. "</strong>
        "A hard turn shakes birds loose, and near a loft they'll follow the others down for good. "
        "That lure reaches half as far again as the loft's ring, and no further. A faint ring "
        "shows it while birds are going down."
      </p>
      <p>
        <strong>"Go back for stragglers. "</strong>
        "They circle where you lost them. Fly close before dusk, and they fall in behind you."
      </p>
      <shortcuts.Sheet commands={commands.all}/>
      <button class="primary start" on.click={@is_open = false}>"Got it"</button>
    </dialog.Dialog>
  }
}
