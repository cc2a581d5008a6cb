// Leading the Pigeons Home: a game in which the player flies at the head of a mixed flock.
import widgets/tooltips

import ./controls
import ./game
import ./panel { Panel }
import ./stage { Stage }

view Page() {
  <main
    class="game dark"
    on.keydown={if game.is_steering { controls.press(event) }}
    on.keyup={controls.release(event)}
  >
    <Stage/>
    <Panel/>
    <tooltips.Tooltips/>
  </main>
}
