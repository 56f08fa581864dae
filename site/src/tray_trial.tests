// Picking the trial weight from the tray.
import test_tabs { BrowserTab, css, open_tab }
import ./browsing {
  enter_check, enter_reading, expect_advice, hole, listed, log_as, logged, offer_titles, open_job,
  pick_offer, place, predicted, record_as_suggested,
}
import ./fixtures { small_job }
import ./job { Job }
import ./reading { Entry }

with test_tabs

// The small job, before its trial.
fn open_untried() -> BrowserTab {
  var rotor = small_job().rotor.emptied(12)
  rotor.block(9)
  open_job(Job { rotor, first: Entry { size: 4.0, angle: 0.0 }, limit: 0.5 })
}

fn open_picked(size: Str) -> BrowserTab {
  tab = open_untried()
  tab.type("From the tray", size)
  enter_reading(tab, "Trial run", "5", "36.9")
  tab.type("In hole", "4")
  tab
}

fn offered(tab: BrowserTab) -> List<Text> { tab.texts(css("#tray-trial option:not([disabled])")) }

fn expect_picked(tab: BrowserTab, mass: Str) {
  expect tab.value("Trial weight") == mass
  expect tab.value("From the tray").to_float() == mass.to_float()
  expect tab.texts(css("#trial-source")) == ["The {mass} g trial weight is from the tray."]
}

fn expect_typed(tab: BrowserTab, mass: Str) {
  expect tab.value("Trial weight") == mass and tab.value("From the tray") == ""
  expect tab.count(css("#trial-source")) == 0
}

fn expect_advice_from_2_g(tab: BrowserTab) {
  expect_advice(tab, "1.5", ["0.50", "0.13", "0.06"])
  expect listed(tab) == ["Remove the 2 g trial weight from hole 4", "Add 3 g to hole 7"]
}

test "a picked weight is the trial weight, and outlasts a reload" {
  tab = open_untried()
  expect offered(tab) == ["0.25 g", "0.5 g", "1 g", "2 g", "3 g", "5 g"]
  tab.type("From the tray", "2 g")
  expect_picked(tab, "2")
  enter_reading(tab, "Trial run", "5", "36.9")
  expect tab.value("In hole") == "" and predicted(tab) == "" and listed(tab).is_empty()
  tab.type("In hole", "4")
  expect_advice_from_2_g(tab)
  tab.reload()
  expect_picked(tab, "2")
  expect_advice_from_2_g(tab)
}

test "picking another keeps the trial's reading and hole, and is one step of Undo" {
  tab = open_picked("2 g")
  tab.type("From the tray", "1 g")
  expect_picked(tab, "1")
  expect ["Trial run size", "Trial run angle", "In hole"].map(field => tab.value(field))
    == ["5", "36.9", "3"]
  expect_advice(tab, "3", ["1.00", "0.51", "0.10"])
  tab.click("Undo")
  expect_picked(tab, "2")
  expect_advice_from_2_g(tab)
}

test "typing a mass drops the pick, even if the tray has that mass" {
  tab = open_picked("2 g")
  tab.type("Trial weight", "2.5")
  expect_typed(tab, "2.5")
  expect_advice(tab, "1.2", ["0.40", "0.16", "0.05"])
  tab.type("Trial weight", "2")
  expect_typed(tab, "2")
  expect_advice_from_2_g(tab)
}

test "so does any other key in the field, and picking again puts the field right" {
  typed = each("", "2", "2x")
  tab = open_picked("2 g")
  tab.type("Trial weight", typed)
  expect_typed(tab, typed)
  tab.type("From the tray", "2 g")
  expect_picked(tab, "2")
  tab.click("Undo")
  expect tab.count(css("#trial-source")) == 0
}

test "another trial drops the pick, and keeps the hole" {
  tab = open_untried()
  tab.type("From the tray", "0.25 g")
  tab.type("In hole", "4")
  enter_reading(tab, "Trial run", "4.02", "5.4")
  tab.click("Enter another trial")
  expect_typed(tab, "")
  expect tab.value("In hole") == "3"
}

test "a check run settles the pick, and a job that borrows has none" {
  tab = open_picked("2 g")
  record_as_suggested(tab, "0.4", "120")
  expect tab.is_disabled("From the tray")
  expect_picked(tab, "2")
  log_as(tab, "T-7")
  expect logged(tab)[7] == "Balanced Each gram adds 1.4 mm/s, 5° counterclockwise of its hole."

  tab.click(css("#log button", text: "Start from this"))
  tab.click("Back in the tray")
  expect tab.count(css("#tray-trial")) == 0 and tab.count(css("#trial-source")) == 0
  tab.click("Run a trial instead")
  expect_typed(tab, "")
  expect not tab.is_disabled("From the tray")
}

test "a new job drops the pick" {
  tab = open_picked("2 g")
  tab.click("New job")
  tab.click("As drawn")
  expect_typed(tab, "")
}

test "only the sizes that are in the tray are offered" {
  tab = open_untried()
  tab.click("Edit tray")
  tab.type("How many of 5 g", "0")
  tab.type("Another weight", "4")
  tab.click("Add")
  tab.click("Done")
  sizes = offered(tab)
  expect sizes == ["0.25 g", "0.5 g", "1 g", "2 g", "3 g", "4 g"]
  place(tab, "3 g", 1)
  expect offered(tab) == ["0.25 g", "0.5 g", "1 g", "2 g", "4 g"]

  tab.click("Edit tray")
  for size in sizes { tab.type("How many of {size}", "0") }
  tab.click("Done")
  expect tab.is_disabled("From the tray")
  tab.type("Trial weight", "2")
  tab.reload()
  expect_typed(tab, "2")
}

test "the example's trial weight is typed" { expect_typed(open_tab("/"), "2.5") }

test "a job from before there was picking has a typed trial weight, and the same advice" {
  holes = List.filled_by(12, hole => if hole == 9 { `"blocked"` } else { `"empty"` }).join(",")
  saved = [
    `{"rotor":{"holes":[` + holes + `],`,
    `"kit":[[0.25,2],[0.50,4],[1.00,3],[2.00,2],[3.00,1],[5.00,1]],`,
    `"trial_hole":3,"keeps_trial":false},`,
    `"first":{"size":4.000,"angle":0.0},"trial_mass":2.00,"second":{"size":5.000,"angle":36.9},`,
    `"checks":[],"limit":0.500,"unit":"mm_per_second","direction":"with_holes",`,
    `"has_dropped_loan":false}`,
  ]

  tab = open_tab("/")
  tab.store(:unsent, "job", saved.join(""))
  tab.reload()
  expect_typed(tab, "2")
  expect_advice_from_2_g(tab)
  tab.click("Stays on")
  expect tab.is_visible("2 g, 2 in the tray")
}

test "a weight can be picked by keyboard" {
  tab = open_untried()
  tab.press_in("Trial weight", "tab")
  expect tab.is_focused("From the tray")
  tab.press("down")
  expect_picked(tab, "0.25")
  tab.press("down")
  expect_picked(tab, "0.5")
  tab.press("ctrl+z")
  expect_picked(tab, "0.25")
}

test "the tray's only 3 g is suggested if it comes off, and not if it stays on" {
  // The trial weight cancels half the vibration, and the tray is left with nothing better.
  tab = open_picked("3 g")
  enter_reading(tab, "Trial run", "2", "0")
  tab.click("Edit tray")
  for size in ["1 g", "2 g", "5 g"] { tab.type("How many of {size}", "0") }
  tab.click("Done")
  pick_offer(tab, "1 weight")
  expect listed(tab) == ["Remove the 3 g trial weight from hole 4", "Add 3 g to hole 4"]
  expect tab.is_visible("3 g, 1 in the tray")

  tab.click("Stays on")
  expect tab.is_disabled("3 g, 0 in the tray") and not offered(tab).has("3 g")
  expect_picked(tab, "3")
  for title in offer_titles(tab) {
    pick_offer(tab, title)
    expect not listed(tab).any(step => step.starts_with("Add 3 g"))
  }

  tab.type("Trial weight", "3")
  expect tab.is_visible("3 g, 1 in the tray")
  expect listed(tab).any(step => step.starts_with("Add 3 g"))
}

test "it can't stay on while it's drawn in another hole" {
  tab = open_picked("3 g")
  place(tab, "3 g", 7)
  tab.click("Stays on")
  expect tab.is_visible("The tray has none of the trial weight's size left, so it can't stay on.")
  expect tab.is_visible("Hole 7, 3 g") and tab.is_visible("Hole 4, empty")

  tab.click(hole(7))
  tab.click(hole(4))
  tab.click("Stays on")
  expect tab.is_visible("Hole 4, trial weight") and tab.is_visible("3 g, 0 in the tray")
  expect not tab.is_visible("The trial weight needs that hole, so 3 g went back to the tray.")
}

test "after a check run, the list moves it back to its hole if it's to stay on after all" {
  tab = open_picked("3 g")
  place(tab, "3 g", 7)
  enter_check(tab, "1", "0")
  tab.click("As drawn")
  tab.press_in(hole(7), "delete")
  tab.click("Stays on")
  steps = listed(tab)
  expect steps[0] == "Remove 3 g from hole 7" and steps.has("Add the 3 g trial weight to hole 4")
  expect not steps.any(step => step.starts_with("Add 3 g"))
}

test "the tray's editor says whether to count it, and has it on the rotor while it stays on" {
  tab = open_picked("3 g")
  tab.click("Edit tray")
  expect tab.has_text(css("dialog"), "Count the 3 g trial weight, since it comes back to the tray.")
  tab.click("Done")
  tab.click("Stays on")
  tab.click("Edit tray")
  expect tab.has_text(css("dialog"), "Don't count the trial weight.")
  expect tab.texts(css("dialog td:nth-child(3)")) == ["0", "0", "0", "0", "1", "0"]
  expect tab.value("How many of 3 g") == "0"
  tab.click("Remove the 3 g size")
  expect tab.is_visible("Take the weights of that size off the rotor first.")
}

test "one that has come off is still the trial weight when the tray no longer has its size" {
  tab = open_picked("2 g")
  record_as_suggested(tab, "0.4", "120")
  tab.click("Edit tray")
  tab.click("Remove the 2 g size")
  tab.reload()
  expect_picked(tab, "2")
  expect tab.has_text(css("#response"), "Each gram adds 1.5 mm/s")
}

test "one that stays on can leave with its rotor" {
  (answer, left) = each(("Stay on the rotor", 0), ("Back in the tray", 1))
  tab = open_picked("3 g")
  tab.click("Stays on")
  tab.click("New job")
  tab.click("As drawn")
  expect tab.has_text(css("dialog"), "This rotor has 1 weight from the tray.")
  tab.click(answer)
  expect tab.is_visible("3 g, {left} in the tray")
  expect_typed(tab, "")
}

// The counts in the tray and on the rotor.
fn row_of_3_g(tab: BrowserTab) -> (Text, Text) {
  (tab.value("How many of 3 g"), tab.texts(css("dialog td:nth-child(3)"))[4])
}

test "the tray's editor doesn't have it counted once it's bolted on as a weight" {
  tab = open_picked("3 g")
  enter_reading(tab, "Trial run", "6.02", "48.4")
  tab.click("Edit tray")
  expect tab.has_text(css("dialog"), "Count the 3 g trial weight") and row_of_3_g(tab) == ("1", "0")
  tab.click("Done")
  if each(true, false) {
    record_as_suggested(tab, "4.5", "90")
    expect_advice(tab, "1.5", ["2.42", "0.70", "0.05"])
    for title in offer_titles(tab) {
      pick_offer(tab, title)
      expect not listed(tab).any(step => step.starts_with("Add 3 g"))
    }
  } else {
    tab.click("Fit on the drawing")
  }

  expect tab.is_visible("Hole 7, 3 g")
  tab.click("Edit tray")
  expect row_of_3_g(tab) == ("0", "1") and not tab.has_text(css("dialog"), "trial weight")
}
