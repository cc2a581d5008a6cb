// What the panel shows beside the maker's map.
import icons { Icon }

import ./maker
import ./rules/plan { Piece, ground_pieces }
import ./rules/wording { compass_words, label_of }

pub view MakerPanel() {
  <h2 class="maker-title" tabindex="-1" autofocus>"Your course"</h2>
  <p class="remark placing-status" class.urgent={maker.placing_warning is not none} role="status">
    if maker.placing_warning is some(warning) {
      {warning}
    } else if maker.sketch.falcon is none {
      "Drag a piece, or choose one and move it with the arrow keys."
    } else {
      "Drag a piece, or choose one and use the arrows. Drag the falcon by its circle."
    }
  </p>
  <div class="pieces" role="group" aria-label="Pieces">
    for piece in ground_pieces key label_of(piece) { <PieceButton piece={piece}/> }
    <PieceButton piece={:falcon}/>
  </div>
  <div class="bearing">
    <span role="status">"The truck faces {compass_words(maker.sketch.bearing)}."</span>
    <button
      class="icon"
      aria-label="Turn the truck left"
      data-tip="Turn left"
      on.click={maker.turn_truck(-1)}
    >
      <Icon name={icons.rotate_ccw}/>
    </button>
    <button
      class="icon"
      aria-label="Turn the truck right"
      data-tip="Turn right"
      on.click={maker.turn_truck(1)}
    >
      <Icon name={icons.rotate_cw}/>
    </button>
  </div>
  <div class="buttons">
    <label>
      <input
        type="checkbox"
        role="switch"
        checked={maker.sketch.falcon is not none}
        on.change={maker.switch_falcon(checked)}
      />
      "Falcon"
    </label>
    <button on.click={maker.deal()}><Icon name={icons.dices}/>"Surprise me"</button>
  </div>
  <form class="keeping" on.submit={maker.save()}>
    <label>
      "Name" <input autocomplete="off" value={maker.name} on.input={maker.rename(value)}/>
    </label>
    if maker.why_not_saved is some(reason) {
      <p class="remark urgent not-saved" role="alert">{reason}</p>
    }
    <div class="buttons">
      <button class="primary start">"Save"</button>
      <button type="button" on.click={maker.cancel()}>"Cancel"</button>
    </div>
  </form>
}

// Tabbing to a piece chooses it, so the arrows always move the one that has the focus.
view PieceButton(piece: Piece) {
  spot = maker.sketch.spot_of(piece) else return

  <button
    class="plain"
    aria-pressed={piece == maker.chosen}
    on.focus={maker.choose(piece)}
    on.click={maker.choose(piece)}
  >
    if piece is :loft(loft) {
      <span class="swatch" style.background-color={loft.color}></span>
    }
    <span>{label_of(piece)}</span>" "
    <small>"{spot.x}, {spot.y}"</small>
  </button>
}
