// Leading the Pigeons Home: a game in which the player flies at the head of a mixed flock.
import widgets/tooltips

import ./commands
import ./controls
import ./game
import ./help { Help }
import ./panel { Panel }
import ./sound { BrowserSpeaker, Speaker }
import ./stage { Stage }

with Speaker = BrowserSpeaker {}

view Page() {
  <main
    class="game dark"
    on.keydown={
      commands.press(event)
      if game.is_steering { controls.press(event) }
    }
    on.keyup={controls.release(event)}
  >
    <Stage/>
    <Panel/>
    <Help/>
    <tooltips.Tooltips/>
  </main>
}
