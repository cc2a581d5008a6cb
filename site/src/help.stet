// The sheet that explains the game.
import widgets/dialog
import widgets/shortcuts

import ./commands
import ./game

var is_open = false

pub fn open() {
  game.pause()
  @is_open = true
}

pub view Help() {
  if @is_open {
    <dialog.Dialog class="help" aria-labelledby="help-title" on.close={@is_open = false}>
      <h2 id="help-title" tabindex="-1" autofocus>"How to lead pigeons"</h2>
      <p>
        <strong>"Steer the white bird. "</strong>
        "It flies toward your pointer or finger, so keep that well ahead. Or turn gently with ← and →, "
        "and add ↓ to turn hard. A, D and S do the same. The dots ahead go red in a hard turn."
      </p>
      <p>
        <strong>"Pass through each ring. "</strong>
        "Every bird weighs its neighbors against its home. Inside its loft's ring, home wins."
      </p>
      <p>
        <strong>"Turn between the rings. "</strong>
        "A hard turn shakes birds loose, and near a loft they'll follow the others down for good. "
        "That lure reaches half as far again as the loft's ring, and no further. A faint ring "
        "shows it while birds are going down."
      </p>
      <p>
        <strong>"Go back for stragglers. "</strong>
        "They circle where you lost them. Fly close before dusk, and they fall in behind you."
      </p>
      <p>
        <strong>"Or whistle, once a race. "</strong>
        "Press W or “Whistle” in flight. Stragglers within 300 units, which a ring shows, "
        "hurry after you for up to 4 seconds. It can't call back a bird that's going down, or keep "
        "one from a lure, and it's spent even if no bird hears it. The race counts like any other."
      </p>
      <h3>"Your own courses"</h3>
      <p>
        <strong>"Make one. "</strong>
        "“Make a course” starts from the chosen course. Drag the truck and the lofts, or choose one "
        "and move it with the arrows. You can turn the truck, switch the falcon on and drag its "
        "circle, or press “Surprise me”."
      </p>
      <p>
        <strong>"Leave room. "</strong>
        "The map is 1400 units by 1000, and places snap to the nearest 10. The lofts and the truck "
        "stay 240 apart, which is a ring's width. A loft stays 140 from the edge, the truck 100, and "
        "the center of the falcon's circle 250. A piece that's too near goes back."
      </p>
      <p>
        <strong>"Keep it. "</strong>
        "Give it a name of up to 24 characters, and it joins the list in this browser, where you can "
        "edit or remove it. The list holds a layout once. A record belongs to the layout, so it "
        "outlasts a new name or a removal, and a changed layout has its own."
      </p>
      <p>
        <strong>"Send it. "</strong>
        "“Copy link” gives its name and layout, and not your record. A friend can fly it at once, "
        "and add it to their list with “Keep this course”."
      </p>
      <p>
        <strong>"Fly it like any other. "</strong>
        "It has the same rosettes. But only on the first four is it sure that all 200 can get home, "
        "and that touching nothing wins no rosette."
      </p>
      <shortcuts.Sheet commands={commands.all}/>
      <button class="primary start" on.click={@is_open = false}>"Got it"</button>
    </dialog.Dialog>
  }
}
