import test_tabs { BrowserTab, css, wait }

import ./helpers { Screen, SilentSpeaker, countdown, desk, name_of, phone, start_race }
import ./rules/fixtures { open_course, open_race_at }
import ./rules/plane { direction, point }
import ./sound { Speaker }
import ./viewport { Viewport }

with test_tabs

// Puts a finger at a place in the window, without scrolling to it.
fn touch_at(tab: BrowserTab, x: F64, y: F64) { tab.finger_down(css("html"), x, y) }

test "a finger that lifts doesn't press a button that has come under it" {
  set_time_limit(180s)
  screen = each(desk, phone)
  tab = start_race(screen: screen, flown: 200ms)
  buttons = tab.bounding_boxes(css(".racing button"))
  for button in buttons {
    wait(1s)
    tab.click("End")
    wait(1s)

    // R brings the race's buttons back, in the place of whatever the finger came down on.
    touch_at(tab, button.x + button.width / 2.0, button.y + button.height / 2.0)
    tab.press("r")
    wait(2s)
    expect tab.bounding_boxes(css(".racing button")) == buttons
    tab.finger_up()
    expect tab.count(css(".banner, .verdict")) == 0 and tab.is_enabled("Whistle")
  }
}

test "a finger that's down as the race ends doesn't throw the final map away" {
  set_time_limit(180s)
  screen = each(desk, phone)
  label = each("Fly it again", "Courses")
  tab = start_race(screen: screen, flown: 200ms)
  tab.click("End")
  button = tab.bounding_box(label)
  tab.press("r")
  wait(2s)

  touch_at(tab, button.x + 20.0, button.y + button.height / 2.0)
  tab.click("End")
  wait(1s)
  expect tab.bounding_box(label) == button
  tab.finger_up()
  expect tab.count(css(".verdict")) == 1

  tab.tap(label)
  expect tab.count(css(".verdict")) == 0
}

test "a finger that came down on Whistle in a countdown or a pause doesn't blow it by lifting"
    with Speaker = SilentSpeaker {} {
  set_time_limit(120s)
  is_paused = each(false, true)
  tab = start_race(screen: phone, flown: 200ms)
  tab.press(if is_paused { "p" } else { "r" })
  wait(1600ms)
  expect tab.texts(css(".banner")) == [if is_paused { "Paused" } else { "1" }]
  tab.finger_down("Whistle", 20.0, 20.0)
  if is_paused {
    tab.press("p")
    wait(1600ms)
  }

  wait(500ms)
  tab.finger_up()
  expect tab.count(css(".banner")) == 0
  expect tab.is_enabled("Whistle") and Speaker.slide.calls.is_empty()
  tab.tap("Whistle")
  expect tab.is_disabled("Whistle") and Speaker.slide.calls.size == 1
}

type RacePhase = countdown | flight | pause

// What the player can see of a race: whether it's flying, and whether the whistle is spent.
data Seen { phase: RacePhase, is_spent: Bool = false }

fn look(tab: BrowserTab) -> Seen {
  phase: RacePhase = match tab.texts(css(".banner")) {
    [] => :flight
    ["Paused"] => :pause
    else => :countdown
  }

  Seen { phase, is_spent: tab.is_disabled("Whistle") }
}

// Takes the same race on to that phase, by the keyboard and the clock.
fn reach(tab: BrowserTab, phase: RacePhase) {
  while look(tab).phase != phase {
    if phase == :flight and look(tab).phase == :countdown { wait(2s) } else { tab.press("p") }
  }
}

table after_touching(label: Str, phase: RacePhase) -> Seen {
  "Whistle" | :flight => Seen { phase, is_spent: true }
  "Pause"   | :pause  => Seen { phase: :countdown }
  "Pause"   | _       => Seen { phase: :pause }
  _         | _       => Seen { phase }
}

test "a finger acts as it comes down and never as it lifts, whatever the race does in between" {
  set_time_limit(300s)

  // A lone finger presses Restart and End by lifting, so those are left to the test of clicks.
  (label, is_steering) = each(
    ("Whistle", false),
    ("Whistle", true),
    ("Pause", false),
    ("Pause", true),
    ("Restart", true),
    ("End", true),
  )
  tab = start_race(screen: phone, flown: 200ms)
  button = tab.bounding_box(label)
  if is_steering { tab.finger_down(css(".canvases"), 195.0, 100.0, finger: 2) }
  for touched in RacePhase.all {
    for lifted in RacePhase.all {
      tab.press("r")
      reach(tab, touched)
      touch_at(tab, button.x + 20.0, button.y + 20.0)
      seen = look(tab)
      expect seen == after_touching(label, touched)
      reach(tab, lifted)
      tab.finger_up()
      expect look(tab) == Seen { ..seen, phase: lifted }
    }
  }
}

test "a finger that came down on a spent whistle doesn't blow the next race's" {
  set_time_limit(120s)
  tab = start_race(screen: phone, flown: 200ms)
  tab.press("w")
  button = tab.bounding_box("Whistle")
  touch_at(tab, button.x + 20.0, button.y + 20.0)
  tab.press("r")
  wait(2s)
  tab.finger_up()
  expect look(tab) == Seen { phase: :flight }
}

const steering_target = point(600.0, 300.0)

fn viewport_of(tab: BrowserTab) -> Viewport {
  stage = tab.bounding_box(css(".stage"))
  Viewport { width: stage.width, height: stage.height }
}

// A race that's 2 seconds old, on a phone, where the first finger has just begun to steer.
fn steer_by_first_finger() -> BrowserTab {
  tab = start_race(course: open_course(), screen: Screen { ..phone, pixel_ratio: 2.0 }, flown: 2s)
  pixel = viewport_of(tab).to_screen(steering_target)
  tab.finger_down(css(".canvases"), pixel.x, pixel.y)
  tab
}

// Expects the leader to be where 2 seconds of that steering take it, well off its straight line.
fn expect_first_finger_steered(tab: BrowserTab) {
  var leader = open_race_at(2).leader
  for _ in 0..60 { leader.step(:toward(steering_target)) }
  wing = leader.position + direction(leader.heading).perpendicular() * 4.0
  pixel = viewport_of(tab).to_screen(wing)
  expect leader.position.y < 470.0
  expect name_of(tab.color_at(css("#sky"), pixel.x, pixel.y)) == "#ffffff"
}

// A finger that slips mustn't set the browser scrolling or zooming, which would cancel the first.
fn slip_second_finger_off(tab: BrowserTab, x: F64) {
  tab.finger_move(css(".racing"), x, -30.0, finger: 2)
  tab.finger_up(finger: 2)
}

fn tap_with_second_finger(tab: BrowserTab, label: Str) {
  tab.finger_down(label, 20.0, 20.0, finger: 2)
  tab.finger_up(finger: 2)
}

test "a second finger whistles, and the first still steers" {
  set_time_limit(120s)
  tab = steer_by_first_finger()
  (stage, button) = (tab.bounding_box(css(".stage")), tab.bounding_box("Whistle"))
  expect stage.y == 0.0 and stage.height <= button.y and button.y + button.height <= 800.0
  expect button.y == tab.bounding_box("Pause").y

  tab.finger_down("Whistle", 20.0, 20.0, finger: 2)
  slip_second_finger_off(tab, 20.0)
  expect tab.is_disabled("Whistle")
  wait(2s)
  expect_first_finger_steered(tab)
}

test "a second finger pauses and resumes, but can't restart or end, and the first still steers" {
  set_time_limit(120s)
  tab = steer_by_first_finger()
  for label in ["Restart", "End"] { tap_with_second_finger(tab, label) }
  expect look(tab) == Seen { phase: :flight }

  tab.finger_down("Pause", 20.0, 20.0, finger: 2)
  expect look(tab) == Seen { phase: :pause }
  slip_second_finger_off(tab, 120.0)
  wait(1s)
  expect look(tab) == Seen { phase: :pause } and tab.is_visible("88 s to dusk")

  tap_with_second_finger(tab, "Resume")
  wait(countdown + 2s)
  expect_first_finger_steered(tab)
}

fn press_by(tab: BrowserTab, means: Str, label: Str) {
  match means {
    "finger" => tab.tap(label)
    "mouse" => tab.click(label)
    else => tab.press_in(label, "enter")
  }
}

test "a lone finger, the mouse and Enter each press every button once, even just after a touch" {
  set_time_limit(180s)
  means = each("finger", "mouse", "enter")
  tab = start_race(screen: phone, flown: 200ms)
  tab.tap(css(".totals"))
  press_by(tab, means, "Pause")
  expect look(tab) == Seen { phase: :pause }
  press_by(tab, means, "Resume")
  expect look(tab) == Seen { phase: :countdown }
  wait(2s)
  press_by(tab, means, "Whistle")
  expect look(tab) == Seen { phase: :flight, is_spent: true }
  press_by(tab, means, "Restart")
  expect look(tab) == Seen { phase: :countdown }
  wait(2s)
  press_by(tab, means, "End")
  expect tab.count(css(".verdict")) == 1
}

test "a double tap that starts a race doesn't go on to pause it" {
  set_time_limit(120s)
  tab = start_race(flown: 200ms)
  pause = tab.bounding_box("Pause")
  tab.click("End")
  wait(1s)
  again = tab.bounding_box("Fly it again")
  expect again.overlaps(pause)
  for _ in 0..2 {
    touch_at(tab, pause.x + 20.0, max(pause.y, again.y) + 2.0)
    tab.finger_up()
    expect look(tab) == Seen { phase: :countdown }
  }

  wait(600ms)
  touch_at(tab, pause.x + 20.0, max(pause.y, again.y) + 2.0)
  expect look(tab) == Seen { phase: :pause }
}
