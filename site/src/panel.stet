// The words and buttons beside the map.
import icons { Icon }

import ./counts { LoftTable, Totals }
import ./courses { Courses }
import ./game
import ./help
import ./maker
import ./maker_panel { MakerPanel }
import ./results { Results }
import ./rules/advice { advise, longest_advice }
import ./rules/race { daylight_seconds }
import ./sending { Arrival }
import ./sound
import ./touch { InstantButton }

pub view Panel() {
  <aside id="panel" class="panel" class.in-race={game.phase is :countdown | :flying | :paused}>
    <header>
      <h1 class.compact={game.phase != :demonstration}>"Leading the Pigeons Home"</h1>
      <button
        class="icon ghost"
        aria-label="Sound"
        data-tip="Sound"
        aria-pressed={sound.is_on}
        on.click={sound.toggle()}
      >
        <Icon name={if sound.is_on { icons.volume_2 } else { icons.volume_x }}/>
      </button>
      <button
        class="icon ghost"
        aria-label="How to play"
        data-tip="How to play"
        on.click={help.open()}
      >
        <Icon name={icons.circle_question_mark}/>
      </button>
    </header>
    match game.phase {
      :demonstration => <Welcome/>
      :countdown | :flying | :paused => <InFlight/>
      :finished => <Results/>
      :making => <MakerPanel/>
    }
  </aside>
}

view Welcome() {
  <Arrival/>
  <p class="lede">
    "Two hundred birds, six lofts, and you in front. Lead the flock through each ring, and "
    "that loft's birds peel away. Turn too hard, and strangers go down with them."
  </p>
  <button class="primary start" on.click={game.start()}>
    <Icon name={icons.bird}/>"Release the birds"
  </button>
  <p class="hint">
    "The white bird flies toward your pointer or finger, so keep that well ahead. "
    "The arrow keys steer it too."
  </p>
  <Courses/>
  <div class="buttons">
    <button on.click={maker.open()}><Icon name={icons.map_plus}/>"Make a course"</button>
  </div>
}

view InFlight() {
  live advice = advise(game.race.flock.birds, game.race.whistle is none)

  <h2 class="course-title">{game.race.course.title()}</h2>
  <Totals/>
  <div class="buttons racing">
    <InstantButton
      class="whistle"
      disabled={game.race.whistle is not none}
      on.press={game.whistle()}
    >
      <Icon name={icons.music_2}/>"Whistle"
    </InstantButton>
    <InstantButton on.press={game.toggle_pause()}>
      <Icon name={if game.phase == :paused { icons.play } else { icons.pause }}/>
      <span data-longest="Resume">
        if game.phase == :paused { "Resume" } else { "Pause" }
      </span>
    </InstantButton>
    // These two wait for a click, so a second finger that strays onto them can't cost a race.
    <button on.click={game.start()}><Icon name={icons.rotate_ccw}/>"Restart"</button>
    <button on.click={game.end()}><Icon name={icons.flag}/>"End"</button>
  </div>
  <div class="daylight">
    <Icon name={icons.sun}/>
    <progress
      aria-label="Daylight"
      max={daylight_seconds}
      value={game.race.seconds_left()}
    ></progress>
    <span>"{game.race.seconds_left()} s to dusk"</span>
  </div>
  <p class="remark advice" class.urgent={@advice.is_warning} data-longest={longest_advice}>
    {@advice.words}
  </p>
  <LoftTable/>
}
