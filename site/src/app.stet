// Leading the Pigeons Home: a game in which the player flies at the head of a mixed flock.
import browser
import widgets/dialog
import widgets/toasts
import widgets/tooltips

import ./commands
import ./controls
import ./game
import ./help { Help }
import ./library
import ./maker
import ./panel { Panel }
import ./rules/race
import ./rules/score
import ./sound { BrowserSpeaker, Speaker }
import ./stage { Stage }
import ./touch

with Speaker = BrowserSpeaker {}

// A score gets into the records only by way of the race that made it.
claim never uses score.Records.enter except [race.Race.count_toward]

// The whistle is blown only by way of the player's control, which works only in flight.
claim never uses race.Race.blow_whistle except [game.whistle]

// A course is removed only once the player has said yes.
claim before library.remove(_) { dialog.confirm returned true }

view Page() {
  <main
    class="game dark"
    on.mount={touch.guard_buttons(element)}
    on.keydown={
      commands.press(event)
      controls.press(event)
      if game.phase == :making { maker.press(event) }
      if game.is_steering and controls.steers(event) { event.prevent_default() }
    }
    on.keyup={controls.release(event)}
  >
    <Stage/>
    <Panel/>
    <Help/>
    <dialog.ConfirmDialog/>
    <toasts.ToastList/>
    <tooltips.Tooltips/>
  </main>
}
