import test_tabs { wait }

import ./helpers { SilentSpeaker, aim_at, open_game, release_birds, start_race, totals }
import ./rules/fixtures { careless_target }
import ./rules/race { Race }

test "the sound stays off after a reload" with test_tabs {
  tab = open_game()
  expect tab.attribute("Sound", "aria-pressed") == "true"
  tab.click("Sound")
  tab.reload()
  expect tab.attribute("Sound", "aria-pressed") == "false"
}

// Flies the test's race without the page. A loft's birds that land in one step share a sound.
fn count_chimes_and_thuds() -> (Int, Int) {
  var race = Race(:valley), chimes = Set<(Int, Loft)>(), thuds = Set<(Int, Loft)>()
  for step in 0..264 {
    before = copy race.flock.birds
    race.step(if step < 84 { :straight } else { :toward(careless_target) })
    for i, bird in race.flock.birds {
      if bird.status is :landed(loft) and not before[i].has_landed() {
        if loft == bird.home { chimes.add((step, loft)) } else { thuds.add((step, bird.home)) }
      }
    }
  }

  (chimes.size, thuds.size)
}

test "a homecoming rings its loft's note and a stray thuds, unless the sound is off"
    with test_tabs, Speaker = SilentSpeaker {} {
  set_time_limit(120s)
  is_muted = each(false, true)
  tab = start_race(flown: 200ms)
  if is_muted { tab.press("m") }
  wait(2600ms)
  aim_at(tab, careless_target)
  wait(6s)

  // The flock has been near no loft but Poppy, whose note is 392 Hz.
  notes = Speaker.play.calls.map(call => call.args.frequency)
  chimes = notes.count(note => [392.0, 588.0, 784.0].has(note))
  thuds = notes.count(note => note == 116.0)
  expect totals(tab).all(count => count > 0) and notes.size == chimes + thuds
  expect (chimes, thuds) == (if is_muted { (0, 0) } else { count_chimes_and_thuds() })
}

test "the whistle is one rising note, when it's blown and the sound is on"
    with test_tabs, Speaker = SilentSpeaker {} {
  set_time_limit(120s)
  is_muted = each(false, true)
  tab = open_game()
  if is_muted { tab.press("m") }

  // W is pressed in the demonstration, the countdown and a pause, on the final map and in the
  // maker.
  for step in ["Release the birds", "Pause", "End", "Courses", "Make a course", "Cancel"] {
    tab.press("w")
    wait(2s)
    tab.click(step)
  }

  expect Speaker.slide.calls.is_empty()
  release_birds(tab, flown: 200ms)
  tab.tap("Whistle")
  tab.press("w")
  expect tab.is_disabled("Whistle") and Speaker.slide.calls.size == (if is_muted { 0 } else { 1 })
  expect Speaker.slide.calls.all(call => call.args.from < call.args.to and call.args.seconds < 0.5)
}
