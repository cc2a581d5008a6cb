import json
import test_tabs { BrowserTab, TestColor, css, open_blank_tab, wait }
import url

import ./rules/course { Course }
import ./rules/fixtures { open_code }
import ./sound { Speaker }

// In this window the map is drawn at half size, with its corner 110 pixels across and 10 down.
pub fn open_game(address: Str = "/", browser: Str = "tab") -> BrowserTab {
  tab = open_blank_tab(browser: browser)
  tab.resize(1260, 520)
  tab.set_frame_rate(5)
  tab.visit(address)
  wait(400ms)
  tab
}

pub fn pixel_on(tab: BrowserTab, canvas: Str, x: F64, y: F64) -> TestColor {
  tab.color_at(css(canvas), 110.0 + x / 2.0, 10.0 + y / 2.0)
}

// The color that a canvas has at a place on the map, as in "#e5433d", or "" where it's clear.
pub fn color_on(tab: BrowserTab, canvas: Str, x: F64, y: F64) -> Text {
  name_of(pixel_on(tab, canvas, x, y))
}

pub fn name_of(color: TestColor) -> Text {
  if color.a == 0 { "" } else { "#{color.r.hex(2)}{color.g.hex(2)}{color.b.hex(2)}" }
}

// How much of a place's weakest primary color there is: 255 for white, and about 100 or less for a
// loft's color.
pub fn whiteness_on(tab: BrowserTab, canvas: Str, x: F64, y: F64) -> Int {
  color = pixel_on(tab, canvas, x, y)
  min(color.r, min(color.g, color.b))
}

// Opens the game and starts a race, which is then 0.2 seconds past its countdown.
pub fn start_race() -> BrowserTab {
  tab = open_game()
  tab.click("Release the birds")
  wait(2s)
  tab
}

// Starts a race whose lofts are all far to the east. Its countdown has 1.8 seconds to run.
pub fn release_in_open() -> BrowserTab {
  tab = open_game(address: "/?course=Open&layout={open_code}")
  tab.click("Release the birds")
  tab
}

// Waits, and then holds a hard left turn for 2 seconds.
pub fn turn_hard(tab: BrowserTab, after: Duration) {
  wait(after)
  for key in ["left", "down"] { tab.key_down(key) }
  wait(2s)
  for key in ["left", "down"] { tab.key_up(key) }
}

// Flies the race in the open as far as 7 seconds: straight for 5, and then the hard turn.
pub fn scatter_in_open() -> BrowserTab {
  tab = release_in_open()
  turn_hard(tab, 1800ms + 5s)
  tab
}

// The number of stragglers that the advice gives, which is 0 if it's about something else.
pub fn stragglers(tab: BrowserTab) -> Int {
  words = tab.texts(css(".advice")).join("")
  if not words.contains("straggler") { return 0 }
  words.cut(' ').0.to_int() else panic("the advice has no count")
}

pub fn choose_course(tab: BrowserTab, course: Course) {
  tab.click(css(".courses strong", text: course.title()))
}

// Puts a course in the browser's storage, as another tab's Save would.
pub fn store_course(tab: BrowserTab, number: Int, name: Str, code: Str) {
  saved = json.fill(`{"number":?,"name":?,"layout":?}`, number, name, code)
  tab.store(:local, "course/{number}", saved)
}

// The courses that are listed after the four.
pub fn own_courses(tab: BrowserTab) -> List<Text> {
  titles = tab.texts(css(".courses strong"))
  expect titles[..4] == ["The Long Valley", "The Village", "Four Corners", "Falcon Moor"]
  titles[4..]
}

pub fn chosen_course(tab: BrowserTab) -> List<Text> { tab.texts(css("[aria-pressed=true] strong")) }

// Copies the chosen course's link, and gives all of it that follows the site's name.
pub fn copy_link(tab: BrowserTab) -> Text {
  tab.click("Copy link")
  link = url.parse(tab.copied() else panic("nothing was copied")) else panic("that's no address")
  expect link.normalized_host() is not none and tab.is_visible("Link copied.")
  "{link.path}?{link.query else ""}"
}

pub fn open_maker(course: Course = :valley) -> BrowserTab {
  tab = open_game()
  choose_course(tab, course)
  tab.click("Make a course")
  wait(400ms)
  tab
}

pub fn piece(label: Str) -> Text { css(".pieces button", showing: label) }

// Where the maker says that a piece stands, as in "480, 850".
pub fn spot_of(tab: BrowserTab, label: Str) -> Text {
  tab.texts(piece(label)).join("").replace("{label} ", "")
}

pub fn drag_piece(tab: BrowserTab, from: (F64, F64), to: (F64, F64)) {
  aim_at(tab, from.0, from.1)
  tab.pointer_down()
  aim_at(tab, to.0, to.1)
  tab.pointer_up()
}

pub fn advice(tab: BrowserTab) -> Text { tab.texts(css(".advice[role=status]")).join("") }

pub fn save_as(tab: BrowserTab, name: Str) {
  tab.type("Name", name)
  tab.click("Save")
  wait(1s)
}

pub fn aim_at(tab: BrowserTab, x: F64, y: F64) {
  tab.point_at(css(".canvases"), 110.0 + x / 2.0, 10.0 + y / 2.0)
}

// The birds that are flying, home and at the wrong loft, as the page shows them.
pub fn totals(tab: BrowserTab) -> List<Int> {
  tab.texts(css(".totals dd")).map(text => text.to_int() else panic("a total isn't a number"))
}

// Points at each of the valley's lofts in turn, for about as long as it takes to get there.
pub fn fly_round_valley(tab: BrowserTab) {
  legs = [
    (480.0, 850.0, 3600ms), (880.0, 660.0, 5600ms), (1260.0, 590.0, 4400ms),
    (1020.0, 150.0, 6600ms), (620.0, 360.0, 6s), (230.0, 200.0, 12s),
  ]
  for (x, y, time) in legs {
    aim_at(tab, x, y)
    wait(time)
  }
}

// A test reads the notes that were asked of this in `Speaker.play.calls` and `Speaker.slide.calls`.
pub data SilentSpeaker {}

pub SilentSpeaker is Speaker {
  fn play(self, _frequency: F64, _loudness: F64, _seconds: F64) {}
  fn slide(self, _from: F64, _to: F64, _loudness: F64, _seconds: F64) {}
}
