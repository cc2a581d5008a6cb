// The state of the game, and all that can change it.
import storage

import ./controls
import ./rules/course { Course }
import ./rules/leader { step_seconds }
import ./rules/loft { Loft }
import ./rules/pilot { Pilot }
import ./rules/race { Race }
import ./rules/score { Records, read_records }
import ./rules/tally { Tally }
import ./sound

// A hidden tab gets no frames, so a longer gap between two counts as this many seconds.
const longest_frame = 0.25

// A countdown gives the player time to bring the pointer from a button to the map.
const countdown_beats = 3.0
const beat_seconds = 0.6

// Until the player starts, a pilot flies the course to show how it's done.
pub type Phase = demonstration | countdown | flying | paused | finished | making

pub var phase = Phase.demonstration
pub var race = Race(:valley)

// The time that has passed since the race's latest step.
pub var overrun = 0.0

pub var is_new_record = false

var beats_left = 0.0
var pilot = Pilot()

live saved = storage.slot("records", Records {}, from_text: read_records)
pub live records = @saved.value

// The 3, 2 or 1 that shows before the birds fly.
pub live countdown_number = @beats_left.ceil()

pub live tally = @race.tally()
pub live is_steering = @phase is :countdown | :flying

pub fn show(course: Course) {
  (@phase, @race, @pilot) = (:demonstration, Race(course), Pilot())
}

pub fn open_maker() {
  @phase = :making
  bring_map_into_view()
}

pub fn start() {
  sound.wake()
  (@race, @overrun) = (Race(@race.course), 0.0)
  count_down()
}

pub fn pause() {
  if @is_steering { @phase = :paused }
}

pub fn toggle_pause() {
  if @phase == :paused { count_down() } else { pause() }
}

pub fn whistle() {
  // In a countdown, in a pause or outside a race, nothing is spent and no note is played.
  claim if old @phase != :flying {
    Race.blow_whistle never called and sound.whistle never called
  }

  if @phase == :flying and @race.blow_whistle() { sound.whistle() }
}

// The player can end a race early, and then the birds in the air stay counted as flying.
pub fn end() {
  if @race.steps == 0 {
    show(@race.course)
    return
  }

  flown = @race
  @is_new_record = @saved.change(it => flown.count_toward(edit it))
  @phase = :finished
}

fn count_down() {
  (@phase, @beats_left) = (:countdown, countdown_beats)
  bring_map_into_view()

  // Where the panel is beside the map, it scrolls by itself.
  Window.scroll("panel", 0, 0)
}

// On a phone, the player may have scrolled the map away to reach a button.
fn bring_map_into_view() { Window.scroll("html", 0, 0) }

// A key that's let go in another window is never reported, and nobody is watching the birds.
task pause_when_away {
  loop {
    await Window.wait_for(["blur", "visibilitychange"])
    pause()
    controls.let_go()
  }
}

task keep_time {
  run while @phase is :demonstration | :countdown | :flying

  var last_frame = await Window.next_frame()
  loop {
    now = await Window.next_frame()
    pass_time(min((now - last_frame) / 1000.0, longest_frame))
    last_frame = now
  }
}

fn pass_time(seconds: F64) {
  // Someone who has asked for less motion gets none outside a race.
  if not @is_steering and Window.matches_media("(prefers-reduced-motion: reduce)") { return }

  if @phase == :countdown {
    @beats_left -= seconds / beat_seconds
    if @beats_left <= 0.0 { @phase = :flying }
    return
  }

  @overrun += seconds
  while @overrun >= step_seconds {
    @overrun -= step_seconds
    if @phase == :demonstration { step_demonstration() }
    if @phase == :flying { step_race() }
  }
}

fn step_race() {
  before = tally_by_loft()
  @race.step(controls.steering)
  for i, after in tally_by_loft() {
    if after.home > before[i].home { sound.chime(Loft.all[i]) }
    if after.wrong_loft > before[i].wrong_loft { sound.thud() }
  }

  if @race.is_over() { end() }
}

fn tally_by_loft() -> List<Tally> { Loft.all.map(loft => Tally.of_loft(@race.flock.birds, loft)) }

fn step_demonstration() {
  if @race.is_over() { show(@race.course) }
  steering = @pilot.steer(@race)
  @race.step(steering)
}
