import test_tabs { css }
import ./browsing { enter_reading, hole, open_job, place, predicted }
import ./fixtures { simple_job }
import ./job { Job }

with test_tabs

test "there's a prediction once both runs are filled in" {
  tab = open_job(Job { rotor: simple_job().rotor })
  tab.click("Enter the first run")
  expect tab.is_focused("First run size")
  tab.type("First run size", "4")
  expect tab.is_visible("Start with a first run")
  tab.type("First run angle", "0")
  expect tab.is_visible("Now fit a trial weight")

  tab.type("Trial weight", "2")
  tab.type("In hole", "1")
  tab.type("Trial run size", "5")
  expect predicted(tab) == ""
  tab.type("Trial run angle", "-36.9")
  expect predicted(tab) == "4.00 mm/s at 0°"
  expect tab.texts(css("#response"))
    == ["Each gram adds 1.5 mm/s, 90° counterclockwise of its hole."]
  place(tab, "2 g", 10)
  expect predicted(tab) == "1.00 mm/s at 0°"
}

test "a mistyped number withdraws the prediction" {
  mistake = each("4x", "-4", "", "1e99")
  tab = open_job(simple_job())
  tab.type("First run size", mistake)
  expect predicted(tab) == ""
  tab.type("First run size", "4")
  expect predicted(tab) == "4.00 mm/s at 0°"
}

test "Undo takes back all that was typed in one field" {
  tab = open_job(simple_job())
  tab.type("First run size", "12.25")
  tab.click("Undo")
  expect tab.value("First run size") == "4" and tab.is_disabled("Undo")
}

test "a weak trial asks for another" {
  tab = open_job(simple_job())
  enter_reading(tab, "Trial run", "4.2", "355")
  expect tab.is_visible("The trial barely changed the reading") and predicted(tab) == ""
  expect tab.has_text(css(".weak"), "The size has to change by 25%, or the angle by 15°.")
  tab.click("Enter another trial")
  expect tab.is_focused("Trial weight") and tab.value("Trial run size") == ""

  tab.type("Trial weight", "4")
  enter_reading(tab, "Trial run", "5", "36.9")
  expect tab.texts(css("#response"))[0].starts_with("Each gram adds 0.751 mm/s")
}

test "a trial weight that stays on takes its hole, and counts" {
  tab = open_job(simple_job())
  place(tab, "2 g", 4)
  tab.click("Stays on")
  expect tab.is_visible("The trial weight needs that hole, so 2 g went back to the tray.")
  expect tab.is_visible("Hole 4, trial weight") and predicted(tab) == "5.00 mm/s at 37°"
  tab.press_in(hole(4), "delete")
  expect tab.is_visible("Hole 4, trial weight")
  tab.click("Comes off")
  expect tab.is_visible("Hole 4, empty") and predicted(tab) == "4.00 mm/s at 0°"
}

test "the form and the drawing show the trial's hole, and whether its weight stays on" {
  tab = open_job(simple_job())
  expect tab.value("In hole") == "3"  // The options' values count from 0.
  expect tab.texts(css("#hole-4 .bore")) == ["T"] and tab.texts(css(".bore")).join("") == "T"
  expect tab.texts(css(`.segmented [aria-pressed="true"]`)) == ["Comes off"]
  tab.click("Stays on")
  expect tab.texts(css(`.segmented [aria-pressed="true"]`)) == ["Stays on"]
}
