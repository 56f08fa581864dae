import test_tabs { css, open_tab }
import ./browsing { enter_small_runs, listed, open_job, place }
import ./example { example_job }
import ./fixtures { simple_job }
import ./job { Job }

with test_tabs

test "a new job clears the example's readings and blocked holes" {
  tab = open_tab("/")
  expect tab.texts(css("#example")) == ["Example readings"]
  tab.click("Fit on the drawing")
  tab.click("New job")
  expect tab.is_focused("First run size") and tab.value("Trial weight") == ""
  expect tab.count(css(".seated")) == 0 and tab.count(css("#example")) == 0
  expect tab.value("Limit") == "0.5" and tab.is_visible("3 g, 1 in the tray")
}

test "weights that leave with a rotor are no longer in the tray" {
  (answer, left) = each(("Stay on the rotor", 1), ("Back in the tray", 2))
  tab = open_job(simple_job())
  place(tab, "1 g", 7)
  tab.click("New job")
  tab.click("As drawn")
  tab.click(answer)
  expect tab.is_visible("1 g, {left} in the tray") and tab.is_visible("Hole 7, empty")
  tab.click("Undo")
  expect tab.is_visible("Hole 7, 1 g") and tab.value("First run size") == "4"
}

test "the next rotor is read with the same meter" {
  tab = open_job(Job { ..simple_job(), direction: :against_holes, unit: :mils, limit: 1.0 })
  tab.click("New job")
  tab.click("As drawn")
  enter_small_runs(tab, in_hole: "1")

  // The trial weight in hole 1 added 3 at 90°, so the weight goes 90° from there, the meter's way.
  expect listed(tab) == ["Remove the 2 g trial weight from hole 1", "Add 2 g to hole 10"]
  expect tab.is_visible("That should leave 1.00 mils at 0°, within the limit.")
}

test "the page warns of example readings until both have been replaced" {
  (one, other) = each(("First run size", "Trial run size"), ("Trial run size", "First run size"))
  tab = open_tab("/")
  tab.type(one, "3")
  expect tab.count(css("#example")) == 1
  tab.type(other, "20")
  expect tab.count(css("#example")) == 0
}

test "a real rotor's weights can leave with it, even if one reading is the example's" {
  (real, example) = (simple_job(), example_job())
  tab = open_job(
    each(
      Job { ..real, first: example.first },
      Job { ..real, second: example.second },
      Job { ..example, first: real.first },
      Job { ..example, second: real.second },
    )
  )
  tab.click("Fit on the drawing")
  left = tab.texts(css(".bin"))
  tab.click("New job")
  tab.click("Stay on the rotor")
  expect tab.texts(css(".bin")) == left and tab.count(css(".seated")) == 0
}

test "a new job clears a number that was mistyped" {
  field =
    each("First run size", "First run angle", "Trial weight", "Trial run size", "Trial run angle")
  tab = open_job(simple_job())
  tab.type(field, "5.1234")
  tab.click("New job")
  expect tab.value(field) == "" and tab.is_focused("First run size")
}
