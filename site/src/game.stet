// The state of the game, and all that can change it.
import ./rules/leader { step_seconds }
import ./rules/pilot { Pilot }
import ./rules/race { Race }

// A hidden tab gets no frames, so a longer gap between two counts as this many seconds.
const longest_frame = 0.25

pub var race = Race(:valley)

// The time that has passed since the race's latest step.
pub var overrun = 0.0

var pilot = Pilot()

task keep_time {
  var last_frame = await Window.next_frame()
  loop {
    now = await Window.next_frame()
    @overrun += min((now - last_frame) / 1000.0, longest_frame)
    last_frame = now
    while @overrun >= step_seconds {
      @overrun -= step_seconds
      step_demonstration()
    }
  }
}

fn step_demonstration() {
  if @race.is_over() { (@race, @pilot) = (Race(@race.course), Pilot()) }
  steering = @pilot.steer(@race)
  @race.step(steering)
}
