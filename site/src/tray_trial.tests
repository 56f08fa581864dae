// Taking the trial weight from the tray.
import test_tabs { BrowserTab, css, open_tab }
import ./browsing {
  enter_check, enter_reading, expect_advice, expect_advice_from_2_g, expect_tray_trial,
  expect_typed_trial, hole, listed, log_as, logged, offer_titles, open_tray_trial, open_untried,
  pick_offer, place, predicted, record_as_suggested,
}

with test_tabs

fn offered(tab: BrowserTab) -> List<Text> { tab.texts(css("#tray-trial option:not([disabled])")) }

test "a weight from the tray is the trial weight, and outlasts a reload" {
  tab = open_untried()
  expect offered(tab) == ["0.25 g", "0.5 g", "1 g", "2 g", "3 g", "5 g"]
  tab.type("From the tray", "2 g")
  expect_tray_trial(tab, "2")
  enter_reading(tab, "Trial run", "5", "36.9")
  expect tab.value("In hole") == "" and predicted(tab) == "" and listed(tab).is_empty()
  tab.type("In hole", "4")
  expect_advice_from_2_g(tab)
  tab.reload()
  expect_tray_trial(tab, "2")
  expect_advice_from_2_g(tab)
}

test "taking another keeps the trial's reading and hole, and is one step of Undo" {
  tab = open_tray_trial("2 g")
  tab.type("From the tray", "1 g")
  expect_tray_trial(tab, "1")
  expect ["Trial run size", "Trial run angle", "In hole"].map(field => tab.value(field))
    == ["5", "36.9", "3"]
  expect_advice(tab, "3", ["1.00", "0.51", "0.10"])
  tab.click("Undo")
  expect_tray_trial(tab, "2")
  expect_advice_from_2_g(tab)
}

test "typing a mass makes it a piece of its own, even if the tray has that mass" {
  tab = open_tray_trial("2 g")
  tab.type("Trial weight", "2.5")
  expect_typed_trial(tab, "2.5")
  expect_advice(tab, "1.2", ["0.40", "0.16", "0.05"])
  tab.type("Trial weight", "2")
  expect_typed_trial(tab, "2")
  expect_advice_from_2_g(tab)
}

test "so does any other key in the field, and taking one again puts the field right" {
  typed = each("", "2", "2x")
  tab = open_tray_trial("2 g")
  tab.type("Trial weight", typed)
  expect_typed_trial(tab, typed)
  tab.type("From the tray", "2 g")
  expect_tray_trial(tab, "2")
  tab.click("Undo")
  expect tab.count(css("#trial-source")) == 0
}

test "another trial gives it back to the tray, and keeps the hole" {
  tab = open_untried()
  tab.type("From the tray", "0.25 g")
  tab.type("In hole", "4")
  enter_reading(tab, "Trial run", "4.02", "5.4")
  tab.click("Enter another trial")
  expect_typed_trial(tab, "")
  expect tab.value("In hole") == "3"
}

test "a check run settles it, and a job that borrows has none" {
  tab = open_tray_trial("2 g")
  record_as_suggested(tab, "0.4", "120")
  expect tab.is_disabled("From the tray")
  expect_tray_trial(tab, "2")
  log_as(tab, "T-7")
  expect logged(tab)[7] == "Balanced Each gram adds 1.4 mm/s, 5° counterclockwise of its hole."

  tab.click(css("#log button", text: "Start from this"))
  tab.click("Back in the tray")
  expect tab.count(css("#tray-trial")) == 0 and tab.count(css("#trial-source")) == 0
  tab.click("Run a trial instead")
  expect_typed_trial(tab, "")
  expect not tab.is_disabled("From the tray")
}

test "a new job gives it back to the tray" {
  tab = open_tray_trial("2 g")
  tab.click("New job")
  tab.click("As drawn")
  expect_typed_trial(tab, "")
}

test "only the sizes that are in the tray are offered" {
  tab = open_untried()
  tab.click("Edit tray")
  tab.type("How many of 5 g", "0")
  tab.type("Another weight", "4")
  tab.click("Add")
  tab.click("Done")
  sizes = offered(tab)
  expect sizes == ["0.25 g", "0.5 g", "1 g", "2 g", "3 g", "4 g"]
  place(tab, "3 g", 1)
  expect offered(tab) == ["0.25 g", "0.5 g", "1 g", "2 g", "4 g"]

  tab.click("Edit tray")
  for size in sizes { tab.type("How many of {size}", "0") }
  tab.click("Done")
  expect tab.is_disabled("From the tray")
  tab.type("Trial weight", "2")
  tab.reload()
  expect_typed_trial(tab, "2")
}

test "the example's trial weight is typed" { expect_typed_trial(open_tab("/"), "2.5") }

test "a weight can be taken by keyboard" {
  tab = open_untried()
  tab.press_in("Trial weight", "tab")
  expect tab.is_focused("From the tray")
  tab.press("down")
  expect_tray_trial(tab, "0.25")
  tab.press("down")
  expect_tray_trial(tab, "0.5")
  tab.press("ctrl+z")
  expect_tray_trial(tab, "0.25")
}

test "the tray's only 3 g is suggested if it comes off, and not if it stays on" {
  // The trial weight cancels half the vibration, and the tray is left with nothing better.
  tab = open_tray_trial("3 g")
  enter_reading(tab, "Trial run", "2", "0")
  tab.click("Edit tray")
  for size in ["1 g", "2 g", "5 g"] { tab.type("How many of {size}", "0") }
  tab.click("Done")
  pick_offer(tab, "1 weight")
  expect listed(tab) == ["Remove the 3 g trial weight from hole 4", "Add 3 g to hole 4"]
  expect tab.is_visible("3 g, 1 in the tray")

  tab.click("Stays on")
  expect tab.is_disabled("3 g, 0 in the tray") and not offered(tab).has("3 g")
  expect_tray_trial(tab, "3")
  for title in offer_titles(tab) {
    pick_offer(tab, title)
    expect not listed(tab).any(step => step.starts_with("Add 3 g"))
  }

  tab.type("Trial weight", "3")
  expect tab.is_visible("3 g, 1 in the tray")
  expect listed(tab).any(step => step.starts_with("Add 3 g"))
}

test "it can't stay on while it's drawn in another hole" {
  tab = open_tray_trial("3 g")
  place(tab, "3 g", 7)
  tab.click("Stays on")
  expect tab.is_visible("The tray has none of the trial weight's size left, so it can't stay on.")
  expect tab.is_visible("Hole 7, 3 g") and tab.is_visible("Hole 4, empty")

  tab.click(hole(7))
  tab.click(hole(4))
  tab.click("Stays on")
  expect tab.is_visible("Hole 4, trial weight") and tab.is_visible("3 g, 0 in the tray")
  expect not tab.is_visible("The trial weight needs that hole, so 3 g went back to the tray.")
}

test "after a check run, the list moves it back to its hole if it's to stay on after all" {
  tab = open_tray_trial("3 g")
  place(tab, "3 g", 7)
  enter_check(tab, "1", "0")
  tab.click("As drawn")
  tab.press_in(hole(7), "delete")
  tab.click("Stays on")
  steps = listed(tab)
  expect steps[0] == "Remove 3 g from hole 7" and steps.has("Add the 3 g trial weight to hole 4")
  expect not steps.any(step => step.starts_with("Add 3 g"))
}

test "one that has come off is still the trial weight when the tray no longer has its size" {
  tab = open_tray_trial("2 g")
  record_as_suggested(tab, "0.4", "120")
  tab.click("Edit tray")
  tab.click("Remove the 2 g size")
  tab.reload()
  expect_tray_trial(tab, "2")
  expect tab.has_text(css("#response"), "Each gram adds 1.5 mm/s")
}

test "one that stays on can leave with its rotor" {
  (answer, left) = each(("Stay on the rotor", 0), ("Back in the tray", 1))
  tab = open_tray_trial("3 g")
  tab.click("Stays on")
  tab.click("New job")
  tab.click("As drawn")
  expect tab.has_text(css("dialog"), "This rotor has 1 weight from the tray.")
  tab.click(answer)
  expect tab.is_visible("3 g, {left} in the tray")
  expect_typed_trial(tab, "")
}
