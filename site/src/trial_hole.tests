// The trial's hole has to be chosen, since all the advice turns with it.
import test_tabs { BrowserTab, css, open_tab, role }
import ./browsing { enter_reading, enter_small_runs, hole, listed, predicted }

with test_tabs

fn expect_to_be_asked_for_the_hole(tab: BrowserTab) {
  expect predicted(tab) == "" and listed(tab).is_empty() and tab.count(role(:tab)) == 0
  expect tab.texts(css(".bore")).join("") == ""
  expect tab.is_visible("The trial's hole is missing") and tab.value("In hole") == ""
}

test "a new job gives no advice until the trial's hole is chosen" {
  tab = open_tab("/")
  tab.click("New job")
  tab.click("Block a hole")
  tab.click(hole(1))
  enter_small_runs(tab, in_hole: none)
  expect_to_be_asked_for_the_hole(tab)
  tab.reload()
  expect_to_be_asked_for_the_hole(tab)

  tab.click("Choose the hole")
  expect tab.is_focused("In hole")
  tab.type("In hole", "5")
  expect listed(tab) == ["Remove the 2 g trial weight from hole 5", "Add 3 g to hole 9"]
  expect tab.has_text(css("#outcome"), "That should leave 0.50 mm/s")
  tab.click("Undo")
  expect_to_be_asked_for_the_hole(tab)
}

test "a trial weight that stays on is nowhere until its hole is chosen, or once that's gone" {
  tab = open_tab("/")
  tab.click("New job")
  tab.click("Stays on")
  expect tab.count(css(".seated")) == 0
  enter_small_runs(tab, in_hole: none)
  tab.type("In hole", "5")
  expect listed(tab)
    == ["Leave the 2 g trial weight in hole 5", "Add 0.5 g to hole 8", "Add 3 g to hole 11"]
  expect tab.has_text(css("#outcome"), "That should leave 0.16 mm/s")

  tab.type("Holes", "4")
  enter_reading(tab, "Trial run", "5", "36.9")
  expect_to_be_asked_for_the_hole(tab)
  expect tab.count(css(".seated")) == 0
}

type Few = Int where 3 <= it <= 6

type Act =
  | new_job
  | set_holes(Few)
  | choose(u8)
  | choose_and_undo(u8)
  | switch_trial
  | another_trial
  | reload

type Acts = List<Act> where it.size <= 6

// The test keeps its own account of the choice, and fills in the rest of the runs after each act.
test "whatever is done, the page only ever uses the hole that was chosen" (acts: Acts) {
  set_time_limit(120s)
  tab = open_tab("/")
  var hole_count = 16, stays_on = false
  var chosen: Int? = 1
  for act in [Act.new_job].list() + acts {
    match act {
      :new_job => {
        tab.click("New job")
        if tab.is_visible("As drawn") { tab.click("As drawn") }
        (chosen, stays_on) = (none, false)
      }
      :set_holes(count) => {
        tab.type("Holes", "{count}")
        hole_count = count
        if chosen is some(number) and number > count { chosen = none }
      }
      :choose(at) => {
        number = Int(at) % hole_count + 1
        tab.type("In hole", "{number}")
        chosen = number
      }
      :choose_and_undo(at) => if chosen != Int(at) % hole_count + 1 {
        tab.type("In hole", "{Int(at) % hole_count + 1}")
        tab.click("Undo")
      }
      :switch_trial => {
        stays_on = not stays_on
        tab.click(if stays_on { "Stays on" } else { "Comes off" })
      }
      :another_trial => if chosen is not none {
        enter_reading(tab, "Trial run", "4", "0")
        tab.click("Enter another trial")
      }
      :reload => tab.reload()
    }

    if tab.value("Trial run size") == "" { enter_small_runs(tab, in_hole: none) }
    expect tab.count(css(".seated")) == if stays_on and chosen is not none { 1 } else { 0 }
    number = chosen else {
      expect_to_be_asked_for_the_hole(tab)
      continue
    }

    expect tab.texts(css("#hole-{number} .bore")) == ["T"] and predicted(tab) != ""
    expect listed(tab).first()
      == if stays_on {
        "Leave the 2 g trial weight in hole {number}"
      } else {
        "Remove the 2 g trial weight from hole {number}"
      }
  }
}
