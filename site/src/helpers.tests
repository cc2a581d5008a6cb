// What the tests of the page share. The courses that they fly are in rules/fixtures.tests.
import json
import test_tabs { BrowserTab, TestColor, css, open_blank_tab, wait }
import url

import ./rules/course { Course }
import ./rules/fixtures { open_course }
import ./rules/link { address_of }
import ./rules/plane { Point, point }
import ./sound { Speaker }

// Opening the game

pub data Screen { width: Int, height: Int, pixel_ratio: F64 = 1.0 }

pub const desk = Screen { width: 1260, height: 520 }
pub const phone = Screen { width: 390, height: 800 }

pub fn open_game(address: Str = "/", browser: Str = "tab") -> BrowserTab {
  tab = open_blank_tab(browser: browser)
  tab.resize(desk.width, desk.height)
  tab.set_frame_rate(5)
  tab.visit(address)
  wait(400ms)
  tab
}

// One of the four is chosen from the list, and any other is opened by its link.
pub fn open_game_on(course: Course) -> BrowserTab {
  if course is :made(design) { return open_game(address: address_of(design)) }
  tab = open_game()
  choose_course(tab, course.title())
  tab
}

// Reading the map

// On the desk, the map is drawn at half size, with its corner 110 pixels across and 10 down.
pub fn on_desk(place: Point) -> Point { point(110.0, 10.0) + place / 2.0 }

pub fn pixel_on(tab: BrowserTab, canvas: Str, x: F64, y: F64) -> TestColor {
  pixel = on_desk(point(x, y))
  tab.color_at(css(canvas), pixel.x, pixel.y)
}

// The color that a canvas has at a place on the map, as in "#e5433d", or "" where it's clear.
pub fn color_on(tab: BrowserTab, canvas: Str, x: F64, y: F64) -> Text {
  name_of(pixel_on(tab, canvas, x, y))
}

pub fn name_of(color: TestColor) -> Text {
  if color.a == 0 { "" } else { "#{color.r.hex(2)}{color.g.hex(2)}{color.b.hex(2)}" }
}

// How much of a place's weakest primary color there is: 255 for white, and about 100 or less for a
// loft's color.
pub fn whiteness_on(tab: BrowserTab, canvas: Str, x: F64, y: F64) -> Int {
  color = pixel_on(tab, canvas, x, y)
  min(color.r, min(color.g, color.b))
}

// The color of the bird that has the first seat at The Long Valley's Poppy, or "" if it's empty.
pub fn poppys_first_seat(tab: BrowserTab) -> Text { color_on(tab, "#sky", 423.0, 885.0) }

// Racing

pub const countdown = 1800ms

// With `flown`, this waits until the race has run for that long. Without it, the countdown has only
// just begun.
pub fn release_birds(tab: BrowserTab, flown: Duration? = none) {
  tab.click("Release the birds")
  if flown is some(time) { wait(countdown + time) }
}

// Opens the game and releases the birds.
pub fn start_race(
  course: Course = :valley,
  screen: Screen = desk,
  flown: Duration? = none,
) -> BrowserTab {
  tab = open_game_on(course)
  tab.resize(screen.width, screen.height, pixel_ratio: screen.pixel_ratio)
  release_birds(tab, flown: flown)
  tab
}

pub fn aim_at(tab: BrowserTab, place: Point) {
  pixel = on_desk(place)
  tab.point_at(css(".canvases"), pixel.x, pixel.y)
}

// Holds a hard left turn for 2 seconds.
pub fn turn_hard(tab: BrowserTab) {
  for key in ["left", "down"] { tab.key_down(key) }
  wait(2s)
  for key in ["left", "down"] { tab.key_up(key) }
}

// Flies the open course as far as 7 seconds: straight for 5, and then the hard turn.
pub fn scatter_in_open() -> BrowserTab {
  tab = start_race(course: open_course(), flown: 5s)
  turn_hard(tab)
  tab
}

// Points at each of the valley's lofts in turn, for about as long as it takes to get there.
pub fn fly_round_valley(tab: BrowserTab) {
  times = [3600ms, 5600ms, 4400ms, 6600ms, 6s, 12s]
  for i, loft in Course.valley.layout().lofts {
    aim_at(tab, loft)
    wait(times[i])
  }
}

// The birds that are flying, home and at the wrong loft, as the page shows them.
pub fn totals(tab: BrowserTab) -> List<Int> {
  tab.texts(css(".totals dd")).map(text => text.to_int() else panic("a total isn't a number"))
}

// The number of stragglers that the advice gives, which is 0 if it's about something else.
pub fn stragglers(tab: BrowserTab) -> Int {
  words = tab.texts(css(".advice")).join("")
  if not words.contains("straggler") { return 0 }
  words.cut(' ').0.to_int() else panic("the advice has no count")
}

// A test reads the notes that were asked of this in `Speaker.play.calls` and `Speaker.slide.calls`.
pub data SilentSpeaker {}

pub SilentSpeaker is Speaker {
  fn play(self, _frequency: F64, _loudness: F64, _seconds: F64) {}
  fn slide(self, _from: F64, _to: F64, _loudness: F64, _seconds: F64) {}
}

// The list of courses

pub fn choose_course(tab: BrowserTab, title: Str) { tab.click(css(".courses strong", text: title)) }

pub fn chosen_course(tab: BrowserTab) -> List<Text> { tab.texts(css("[aria-pressed=true] strong")) }

// The courses that are listed after the four.
pub fn own_courses(tab: BrowserTab) -> List<Text> {
  titles = tab.texts(css(".courses strong"))
  expect titles[..4] == ["The Long Valley", "The Village", "Four Corners", "Falcon Moor"]
  titles[4..]
}

pub fn records_shown(tab: BrowserTab) -> List<Text> { tab.texts(css(".record")) }

// Puts a course in the browser's storage, as another tab's Save would.
pub fn store_course(tab: BrowserTab, number: Int, name: Str, code: Str) {
  saved = json.fill(`{"number":?,"name":?,"layout":?}`, number, name, code)
  tab.store(:local, "course/{number}", saved)
}

// Copies the chosen course's link, and gives all of it that follows the site's name.
pub fn copy_link(tab: BrowserTab) -> Text {
  tab.click("Copy link")
  link = url.parse(tab.copied() else panic("nothing was copied")) else panic("that's no address")
  expect link.normalized_host() is not none and tab.is_visible("Link copied.")
  "{link.path}?{link.query else ""}"
}

// Presses a button of the dialog that asks before a course is removed.
pub fn answer_dialog(tab: BrowserTab, button: Str) {
  wait(1s)
  tab.click(css("dialog button", text: button))
  wait(1s)
}

// The maker

pub fn open_maker(course: Course = :valley) -> BrowserTab {
  tab = open_game_on(course)
  tab.click("Make a course")
  wait(400ms)
  tab
}

pub fn piece(label: Str) -> Text { css(".pieces button", showing: label) }

// Where the maker says that a piece stands, as in "480, 850".
pub fn spot_of(tab: BrowserTab, label: Str) -> Text {
  tab.texts(piece(label)).join("").replace("{label} ", "")
}

pub fn drag_piece(tab: BrowserTab, from: (F64, F64), to: (F64, F64)) {
  aim_at(tab, point(from.0, from.1))
  tab.pointer_down()
  aim_at(tab, point(to.0, to.1))
  tab.pointer_up()
}

pub fn maker_says(tab: BrowserTab) -> Text {
  tab.texts(css(".placing-status[role=status]")).join("")
}

pub fn save_as(tab: BrowserTab, name: Str) {
  tab.type("Name", name)
  tab.click("Save")
  wait(1s)
}

pub fn open_editor(tab: BrowserTab) {
  tab.click("Edit")
  wait(400ms)
}
