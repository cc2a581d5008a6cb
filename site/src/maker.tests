import test_tabs { BrowserTab, css, role, wait }

import ./helpers {
  chosen_course, color_on, maker_says, open_game, open_maker, own_courses, piece, save_as, spot_of,
}
import ./rules/loft { Loft }

with test_tabs

fn pieces(tab: BrowserTab) -> List<Text> { tab.texts(css(".pieces button")) }

fn save_alert(tab: BrowserTab) -> Text { tab.texts(css(".keeping [role=alert]")).join("") }

test "the maker opens with a copy of the chosen course and no name, and Cancel changes nothing" {
  tab = open_maker()
  valley: List<Text> = [
    "Truck 110, 800", "Poppy 480, 850", "Marigold 880, 660", "Fern 1260, 590",
    "Bluebell 1020, 150", "Thistle 620, 360", "Foxglove 230, 200",
  ]
  expect pieces(tab) == valley and tab.value("Name") == ""
  expect tab.is_visible("The truck faces 15° north of east.")
  expect color_on(tab, "#board", 474.0, 830.0) == Loft.poppy.color

  tab.click("Surprise me")
  tab.type("Name", "Gone")
  tab.click("Cancel")
  wait(1s)
  expect chosen_course(tab) == ["The Long Valley"] and tab.stored_keys(:local) == []
  expect color_on(tab, "#land", 474.0, 830.0) == Loft.poppy.color
  tab.click("Make a course")
  expect pieces(tab) == valley and tab.value("Name") == ""
}

test "Tab chooses a piece and the arrows move it, unless that would break a limit" {
  tab = open_maker()
  for _ in 0..4 { tab.press("tab") }
  tab.press("right")
  expect spot_of(tab, "Fern") == "1260, 590"
  expect maker_says(tab) == "Fern was too near the edge, so it went back."
  for key in ["left", "left", "up", "up", "down"] { tab.press(key) }
  expect spot_of(tab, "Fern") == "1240, 580" and maker_says(tab).starts_with("Drag a piece")

  // In the name, the arrows are the field's.
  tab.press_in("Name", "left")
  expect spot_of(tab, "Fern") == "1240, 580"
}

test "an arrow moves a piece with Shift held, but not with Ctrl" {
  tab = open_maker()
  tab.press("ctrl+up")
  expect spot_of(tab, "Truck") == "110, 800"
  tab.press("shift+up")
  expect spot_of(tab, "Truck") == "110, 790"
}

test "the truck turns in steps of 15°, all the way round" {
  tab = open_maker()
  tab.click("Turn the truck right")
  expect tab.is_visible("The truck faces east.")
  for _ in 0..7 { tab.click("Turn the truck left") }
  expect tab.is_visible("The truck faces 75° north of west.")
}

test "the truck's direction is given by the compass" {
  tab = open_maker()
  for (presses, facing) in [(2, "15° south of east"), (5, "south"), (6, "west"), (6, "north")] {
    for _ in 0..presses { tab.click("Turn the truck right") }
    expect tab.is_visible("The truck faces {facing}.")
  }
}

test "the falcon comes back where it was, and a surprise leaves it alone" {
  tab = open_maker()
  tab.click(role(:switch))
  tab.press_in(piece("Falcon"), "left")
  tab.click(role(:switch))
  expect tab.count(piece("Falcon")) == 0
  tab.press("down")
  tab.click("Surprise me")
  expect not tab.is_checked(role(:switch))
  tab.click(role(:switch))
  tab.click("Surprise me")
  expect spot_of(tab, "Falcon") == "690, 500"
}

test "each of 20 surprises is new" {
  set_time_limit(120s)
  tab = open_maker()
  var seen = Set<List<Text>>()
  for _ in 0..20 {
    tab.click("Surprise me")
    seen.add(pieces(tab))
  }

  expect seen.size == 20
}

test "in the maker no shortcut starts a race, and typing a name sets off none" {
  tab = open_maker()
  tab.press("r")
  tab.press("p")
  tab.type("Name", " Mr Pim's drop? m")
  expect tab.value("Name") == " Mr Pim's drop? m" and tab.count(css(".banner")) == 0
  expect not tab.is_visible("How to lead pigeons")
  expect tab.attribute("Sound", "aria-pressed") == "true" and tab.stored(:local, "sound") is none
}

test "a saved course is chosen and listed, and an unchanged copy of it is refused by its name" {
  tab = open_maker()
  for bad_name in ["   ", "x".repeat(25)] {
    save_as(tab, bad_name)
    expect save_alert(tab) == "Not saved: a course needs a name of 1 to 24 characters."
  }

  save_as(tab, " Mr Pim's drop? ")
  expect chosen_course(tab) == ["Mr Pim's drop?"]
  tab.click("Make a course")
  save_as(tab, "Copy")
  expect save_alert(tab) == "Not saved: this layout is already listed, as “Mr Pim's drop?”."
  tab.reload()
  expect own_courses(tab) == ["Mr Pim's drop?"]
}

test "tabs that make courses side by side list each other's, and can't both save one layout" {
  set_time_limit(120s)
  tabs = [open_maker(), open_maker(course: :moor), open_maker()]
  save_as(tabs[1], "Moor")
  save_as(tabs[0], "Valley")
  save_as(tabs[2], "Twin")
  expect save_alert(tabs[2]).contains("“Valley”")
  tabs[2].click("Cancel")
  for tab in tabs { expect own_courses(tab) == ["Moor", "Valley"] }
}

test "with the storage full, Save says that it failed, and the maker keeps the layout and the name" {
  tab = open_maker()
  tab.press("up")
  tab.set_storage_full(true)
  save_as(tab, "Home Run")
  expect save_alert(tab).starts_with("Saving failed")
  expect tab.value("Name") == "Home Run" and spot_of(tab, "Truck") == "110, 790"
  expect own_courses(open_game()) == []

  tab.set_storage_full(false)
  tab.click("Save")
  expect own_courses(tab) == ["Home Run"]
}

test "no run of clicks and keys in the maker breaks the page" {
  set_time_limit(180s)
  open_maker(course: :moor).run_random_steps(40)
}
