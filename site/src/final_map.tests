import test_tabs { BrowserTab, becomes_true, css, wait }

import ./helpers {
  Screen, aim_at, color_on, desk, fly_round_valley, open_game_on, release_birds, start_race, totals,
  whiteness_on,
}
import ./rules/course { Course }
import ./rules/fixtures { careless_target, design_of, open_course, past_poppy, tight_valley_code }
import ./rules/loft { Loft }
import ./rules/race { Race }

with test_tabs

fn across_last_leg(tab: BrowserTab) -> List<Text> {
  List.filled_by(40, y => color_on(tab, "#river", 380.0, 200.0 + F64(y) * 4.0))
}

test "the final map shows the river where the flock flew, and goes when the next race starts" {
  set_time_limit(180s)
  tab = start_race(flown: 200ms)
  fly_round_valley(tab)
  expect tab.count(css("#river")) == 1 and tab.count(css("#sky")) == 0
  expect totals(tab) == [0, 200, 0] and tab.is_visible("Every bird home")
  expect tab.texts(css(".rosette")) == ["Gold"]

  // Only Foxglove's birds are left between the last two lofts, and nothing flew south of them.
  colors = across_last_leg(tab)
  expect colors.has("#f065b5") and not colors.has("#e5433d")
  expect color_on(tab, "#river", 380.0, 500.0) < "#30"

  tab.resize(900, 500)
  tab.resize(1260, 520)
  wait(400ms)
  expect across_last_leg(tab).has("#f065b5")

  tab.click("Fly it again")
  expect tab.count(css("#river")) == 0 and tab.count(css("#sky")) == 1
}

test "the map can be saved as a picture, once it's finished" {
  set_time_limit(120s)
  tab = start_race(flown: 1200ms)
  tab.click("End")
  wait(1s)
  expect tab.is_disabled("Save the map")
  wait(2s)
  tab.click("Save the map")
  expect becomes_true(10s, () => tab.downloads().size == 1)
  picture = tab.downloads()[0]
  expect picture.name == "pigeons-valley.png" and picture.body[1..].starts_with("PNG")

  // The land is the same in every race, so this shows that it's the river that's saved.
  tab.click("Fly it again")
  wait(4s)
  tab.click("End")
  wait(1s)
  expect tab.is_disabled("Save the map")
  wait(2s)
  tab.click("Save the map")
  expect becomes_true(10s, () => tab.downloads().size == 2)
  expect tab.downloads()[1].body != picture.body
}

// The colors along a column of the map near the end of a straight flight on the open course.
fn across_far_end(tab: BrowserTab) -> List<Text> {
  List.filled_by(40, i => color_on(tab, "#river", 1130.0, 460.0 + F64(i) * 2.0))
}

test "with reduced motion, the river is whole at once, and can be saved" {
  set_time_limit(120s)
  is_reduced = each(true, false)
  tab = open_game_on(open_course())
  tab.set_reduced_motion(is_reduced)
  release_birds(tab, flown: 14s)
  tab.click("End")
  wait(1s)
  expect tab.is_enabled("Save the map") == is_reduced
  after_a_second = across_far_end(tab)
  wait(3s)
  expect (across_far_end(tab) == after_a_second) == is_reduced
}

// Which pixels are lit along a line through a caption. In any font, the same words light the same
// ones, and other words light others.
fn lettering(tab: BrowserTab, x: F64, y: F64, pixels: Size) -> List<Bool> {
  List.filled_by(pixels, i => whiteness_on(tab, "#river", x + F64(2 * i - pixels), y) > 140)
}

data Captions { poppy: List<Bool>, foxglove: List<Bool>, foot: List<Bool> }

fn end_and_read(tab: BrowserTab) -> Captions {
  tab.click("End")
  wait(3s)
  Captions {
    poppy: lettering(tab, 480.0, 886.0, 50),
    foxglove: lettering(tab, 230.0, 236.0, 50),
    foot: lettering(tab, 700.0, 984.0, 100),
  }
}

test "the map's captions change with the birds that are home, and with no other count" {
  set_time_limit(180s)
  tab = start_race(flown: 200ms)
  none_home = end_and_read(tab)
  expect totals(tab) == [200, 0, 0]

  tab.click("Fly it again")
  wait(2s)
  aim_at(tab, past_poppy)
  wait(9s)
  careful = end_and_read(tab)
  expect totals(tab) == [166, 34, 0]

  // This turn comes late enough for all of Poppy's birds to get home too.
  tab.click("Fly it again")
  wait(5800ms)
  aim_at(tab, careless_target)
  wait(8s)
  careless = end_and_read(tab)
  expect totals(tab)[1] == 34 and totals(tab)[2] >= 20

  expect careless == careful
  expect careful.poppy != none_home.poppy and careful.foot != none_home.foot
  expect careful.foxglove == none_home.foxglove and careful.foxglove.has(true)
}

test "another course's map has its own lofts and file name, and a dot for each bird that's out" {
  set_time_limit(120s)
  tab = start_race(course: :village, flown: 2200ms)
  tab.click("End")
  wait(3s)
  for loft in Loft.all {
    place = Course.village.layout().place_of(loft)
    expect color_on(tab, "#river", place.x - 5.0, place.y - 18.0) == loft.color
  }

  // The last bird is painted on top. Some of the rest are hidden, but chance would match one in
  // six.
  var race = Race(:village)
  for _ in 0..66 { race.step(:straight) }
  seen = race.flock.birds.map(
    bird => color_on(tab, "#river", bird.position.x, bird.position.y) == bird.home.color
  )
  expect seen[199] and seen.count(is_seen => is_seen) > 100

  tab.click("Save the map")
  expect becomes_true(10s, () => tab.downloads().size == 1)
  expect tab.downloads()[0].name == "pigeons-village.png"
}

// Whether any of the river crosses this column of pixels. The night is far darker than any thread.
fn is_river_at(tab: BrowserTab, x: F64) -> Bool {
  List
    .filled_by(60, i => tab.color_at(css("#river"), x, 300.0 + F64(i) * 6.0))
    .any(color => max(color.r, color.g) > 100)
}

// The saved picture is this canvas, pixel for pixel.
test "the river is whole where the leader ran along an edge" {
  set_time_limit(240s)
  tab = start_race(course: :corners, screen: Screen { width: 1400, height: 860 }, flown: 94200ms)
  expect totals(tab)[1] == 142
  expect is_river_at(tab, 1045.0) and not is_river_at(tab, 1059.0)
  expect is_river_at(tab, 35.0) and not is_river_at(tab, 0.0)
}

test "the picture of a player's course is named after it, with nothing that a file can't have" {
  course = Course.made(design_of("../Zoë's drop?", tight_valley_code))
  expect picture_name(course) == "pigeons-zoë-s-drop.png"
}

fn finish_own_course(name: Str, screen: Screen) -> BrowserTab {
  tab = start_race(course: :made(design_of(name, tight_valley_code)), screen: screen, flown: 1200ms)
  tab.click("End")
  wait(3s)
  tab
}

// The foot's words are proved. This shows that a player's name is among those that are painted.
test "the foot of a player's map bears the course's name" {
  set_time_limit(120s)
  feet = ["Mr Pim's drop?", "Home Run"].map(
    name => lettering(finish_own_course(name, desk), 700.0, 984.0, 200)
  )

  // The foot is centered, so the longer name begins further to the left.
  starts = feet.filter_map(foot => foot.find(true))
  expect starts[0] < starts[1]
}

test "the widest name fits on a small phone, in the list and at the map's foot" {
  set_time_limit(120s)
  tab = finish_own_course("W".repeat(24), Screen { width: 320, height: 568 })
  lit = List.filled_by(320, x => tab.color_at(css("#river"), F64(x), 358.0).r > 90)
  expect lit[6..20].has(true) and not lit[..6].has(true) and not lit[314..].has(true)

  tab.click("Courses")
  expect not tab.overflows_horizontally(css("html"))
}
