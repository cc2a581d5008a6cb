import random
import test_tabs { BrowserTab, css, wait }

import ./helpers { Screen, aim_at, color_on, desk, on_desk, start_race, totals }
import ./rules/fixtures { careless_target, past_poppy }
import ./rules/plane { point }
import ./rules/race { Race }

with test_tabs

// The dots are small, so they're read on a fine screen.
const fine_desk = Screen { ..desk, pixel_ratio: 2.0 }

const calm_dot = "#2b2a3d"
const red_dot = "#c81e1e"

// The leader is still during a countdown, so the dots ahead of it show how it's being steered. This
// is the color at the place where that steering puts the last dot.
fn last_dot(tab: BrowserTab, expected: Steering) -> Text {
  wait(200ms)
  place = Race(:valley).leader.path_ahead(expected, 75)[74].position
  color_on(tab, "#sky", place.x, place.y)
}

test "an arrow key makes a gentle turn until it's let go, and Down makes it a hard one" {
  tab = start_race(screen: fine_desk)
  expect last_dot(tab, :bank(-0.3)) == ""
  tab.key_down("left")
  expect last_dot(tab, :bank(-0.3)) == calm_dot
  tab.key_down("down")
  expect last_dot(tab, :bank(-1.0)) == red_dot
  tab.key_up("left")
  expect last_dot(tab, :straight) == calm_dot
}

test "the arrows and A, D and S all steer, and left and right together cancel out" {
  set_time_limit(120s)
  (left, right, tighten) = each(("left", "right", "down"), ("a", "d", "s"))
  tab = start_race(screen: fine_desk)
  tab.key_down(right)
  expect last_dot(tab, :bank(0.3)) == calm_dot
  tab.key_down(tighten)
  expect last_dot(tab, :bank(1.0)) == red_dot
  tab.key_down(left)
  expect last_dot(tab, :straight) == calm_dot
  tab.key_up(right)
  expect last_dot(tab, :bank(-1.0)) == red_dot
}

test "the browser's own shortcuts don't steer" {
  tab = start_race(screen: fine_desk)
  tab.key_down("ctrl")
  tab.key_down("a")
  expect last_dot(tab, :straight) == calm_dot
}

test "a pointer that stays where it was still steers after a pause" {
  tab = start_race(screen: fine_desk)
  aim_at(tab, point(700.0, 400.0))
  tab.press("p")
  tab.press("p")
  expect last_dot(tab, :toward(point(700.0, 400.0))) == calm_dot
}

test "a key that's held through a pause still steers" {
  tab = start_race(screen: fine_desk)
  tab.key_down("left")
  tab.press("p")
  tab.press("p")
  expect last_dot(tab, :bank(-0.3)) == calm_dot
}

test "a player can change thumbs, by putting one down before lifting the other" {
  tab = start_race(screen: fine_desk)
  tab.finger_down(css(".canvases"), 460.0, 500.0, finger: 1)
  tab.finger_down(css(".canvases"), 460.0, 210.0, finger: 2)
  tab.finger_up(finger: 1)
  expect last_dot(tab, :toward(point(700.0, 400.0))) == calm_dot
}

test "a finger that's interrupted stops steering" {
  tab = start_race(screen: fine_desk)
  tab.finger_down(css(".canvases"), 460.0, 210.0)
  tab.cancel_touch()
  expect last_dot(tab, :straight) == calm_dot
}

test "the keys take over from a pointer that's been left on the map" {
  tab = start_race(screen: fine_desk)
  aim_at(tab, point(700.0, 400.0))
  expect last_dot(tab, :toward(point(700.0, 400.0))) == calm_dot
  tab.key_down("d")
  expect last_dot(tab, :bank(0.3)) == calm_dot
  tab.key_up("d")
  expect last_dot(tab, :straight) == calm_dot
}

test "a finger steers until it lifts" {
  tab = start_race(screen: fine_desk)
  tab.finger_down(css(".canvases"), 460.0, 210.0)
  expect last_dot(tab, :toward(point(700.0, 400.0))) == calm_dot
  tab.finger_up()
  expect last_dot(tab, :straight) == calm_dot
}

test "a key that was held when the player went away isn't stuck" {
  tab = start_race(screen: fine_desk)
  tab.key_down("left")
  tab.hide()
  tab.show()
  tab.click("Resume")
  expect last_dot(tab, :straight) == calm_dot
}

test "a key that's let go while the help is open isn't stuck" {
  tab = start_race(screen: fine_desk)
  tab.key_down("left")
  tab.click("How to play")
  tab.key_up("left")
  tab.click("Got it")
  tab.press("p")
  expect last_dot(tab, :straight) == calm_dot
}

test "a finger that's lifted after the race has ended, or behind the help, isn't stuck" {
  set_time_limit(120s)
  tab = start_race(screen: fine_desk, flown: 200ms)
  tab.finger_down(css(".canvases"), 460.0, 210.0)
  tab.press_in(each("End", "How to play"), "enter")
  wait(1s)
  tab.finger_up()
  tab.press("escape")
  tab.press("r")
  expect last_dot(tab, :straight) == calm_dot
}

const arrows: [Str; 3] = ["left", "right", "down"]
const places_to_touch = [point(700.0, 400.0), point(700.0, 980.0), point(200.0, 100.0)]

// What the player is holding. `aiming` has the fingers that came down after the last key did.
data Hands { keys: [Bool; 3] = [false; 3], fingers: [Bool; 3] = [false; 3], aiming: List<Int> = [] }

fn Hands.toggle_key(edit self, tab: BrowserTab, arrow: Int) {
  @keys[arrow] = not @keys[arrow]
  if not @keys[arrow] { return tab.key_up(arrows[arrow]) }
  tab.key_down(arrows[arrow])
  @aiming.clear()
}

fn Hands.toggle_finger(edit self, tab: BrowserTab, finger: Int) {
  @fingers[finger] = not @fingers[finger]
  @aiming.retain(other => other != finger)
  if not @fingers[finger] { return tab.finger_up(finger: finger + 1) }
  pixel = on_desk(places_to_touch[finger])
  tab.finger_down(css(".canvases"), pixel.x, pixel.y, finger: finger + 1)
  @aiming.push(finger)
}

fn Hands.steering(self) -> Steering {
  if not @keys.has(true) and @aiming.last() is some(finger) {
    return :toward(places_to_touch[finger])
  }

  side = (if @keys[0] { -1.0 } else { 0.0 }) + (if @keys[1] { 1.0 } else { 0.0 })
  :bank(if @keys[2] { side } else { side * 0.3 })
}

test "after any run of keys, fingers and pauses, the leader goes by what's being held" {
  set_time_limit(180s)
  tab = start_race(screen: fine_desk)
  var hands = Hands {}, rng = random.new(each(1, 2))
  for _ in 0..30 {
    for _ in 0..3 {
      match rng.below(5) {
        0 => tab.press("p")
        1 => hands.toggle_key(tab, rng.below(3))
        2 => if hands.keys.find(true) is some(held) { hands.toggle_key(tab, held) }
        else => hands.toggle_finger(tab, rng.below(3))
      }
    }

    // Either of these begins the countdown again.
    tab.press(if tab.is_visible("Paused") { "p" } else { "r" })
    expect [calm_dot, red_dot].has(last_dot(tab, hands.steering()))
  }
}

test "passing straight over a loft sheds its own birds, and no others" {
  set_time_limit(120s)
  tab = start_race(flown: 200ms)
  aim_at(tab, past_poppy)
  wait(9s)
  expect totals(tab) == [166, 34, 0]
}

test "a hard turn over a loft sends strangers down" {
  set_time_limit(120s)
  tab = start_race(flown: 2800ms)
  aim_at(tab, careless_target)
  wait(8s)
  expect totals(tab)[2] >= 20 and totals(tab).sum() == 200
}
