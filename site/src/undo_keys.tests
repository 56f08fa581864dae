// The browser has one undo history for all the fields of a page, which its keys would reach into.
import test_tabs { BrowserTab, css }
import ./browsing {
  enter_reading, expect_advice, log_as, open_job, place, predicted, record_as_suggested,
  shown_reading, type_small_job,
}
import ./fixtures { small_job }

with test_tabs

// The simulated browser has no undo of its own. Measuring something moves a test to Chromium.
fn open_in_chromium() -> BrowserTab {
  tab = type_small_job()
  _ = tab.bounding_box("Undo")
  tab
}

test "outside a field, Ctrl+Z is Undo and Ctrl+Shift+Z is Redo" {
  tab = open_job(small_job())
  place(tab, "3 g", 7)
  tab.press("ctrl+z")
  expect predicted(tab) == "4.00 mm/s at 0°"
  tab.press("ctrl+shift+z")
  expect predicted(tab) == "0.50 mm/s at 180°"
}

test "Ctrl+Z after “Run a trial instead” leaves the first run alone" {
  set_time_limit(120s)
  tab = open_in_chromium()
  record_as_suggested(tab, "0.4", "120")
  log_as(tab, "T-7")
  tab.click("Start from this")
  tab.click("Back in the tray")
  enter_reading(tab, "First run", "5", "80")
  tab.click("Run a trial instead")
  for _ in 0..3 { tab.press("ctrl+z") }
  expect shown_reading(tab, "First run") == "5 at 80"
  expect tab.is_focused("Trial weight") and tab.count(css("#lender")) == 0

  tab.type("Trial weight", "2")
  tab.type("In hole", "4")
  enter_reading(tab, "Trial run", "7.97", "83.7")
  expect_advice(tab, "1.5", ["1.73", "0.30", "0.10"])
}

test "the undo keys in an empty field leave the trial and the check runs alone" {
  set_time_limit(120s)
  (field, check_count) = each(("Check run size", 0), ("Name", 1))
  tab = open_in_chromium()
  if field == "Name" {
    record_as_suggested(tab, "0.4", "120")
    tab.click("Log this rotor")
  }

  tab.click(field)
  for key in ["ctrl+z", "ctrl+z", "ctrl+z", "ctrl+shift+z"] {
    tab.press(key)
    expect shown_reading(tab, "Trial run") == "5 at 36.9" and tab.is_focused(field)
    expect tab.count(css(".checks li")) == check_count
  }
}

// Goes once round the open dialog, or else the page, and returns the names of its text fields.
fn find_fields(tab: BrowserTab) -> List<Text> {
  var names = List<Text>()
  for _ in 0..60 {
    tab.press("tab")
    if tab.count(css("input:focus")) == 0 { continue }
    name = tab.name_of(css("input:focus"))
    if names.has(name) { return names }
    names.push(name)
  }

  names
}

test "no undo or redo key moves the cursor, or changes a field that the cursor isn't in" {
  set_time_limit(240s)
  (opener, field_count) =
    each((none, 8), (some("Edit tray"), 7), (some("Log this rotor"), 1), (some("New job"), 0))

  tab = open_in_chromium()
  record_as_suggested(tab, "0.4", "120")
  if opener is none { tab.click("Discard check run 1") }
  tab.type("Limit", "0.6")
  behind = find_fields(tab)
  if opener is some(button) { tab.click(button) }
  in_reach = find_fields(tab)
  expect in_reach.size == field_count

  // This gives the browser something to undo in every field.
  for typed in in_reach.reversed() {
    tab.type(typed, if typed == "Trial run size" { "7" } else { "1" })
  }

  for target in in_reach + if opener is none { [] } else { [css("dialog footer :last-child")] } {
    others = (behind + in_reach).filter(field => field != target)
    before = others.map(field => tab.value(field))
    tab.focus(target)
    for key in ["ctrl+z", "ctrl+z", "ctrl+z", "ctrl+shift+z", "ctrl+y"] {
      tab.press(key)
      expect tab.is_focused(target) and others.map(field => tab.value(field)) == before
    }
  }
}

test "the cursor stays put when the field that was typed in last has gone" {
  set_time_limit(120s)
  tab = open_in_chromium()
  tab.click("Edit tray")
  tab.type("Another weight", "2.5")
  tab.click("Done")
  tab.click("Check run size")
  for key in ["ctrl+z", "ctrl+z", "ctrl+z", "ctrl+z", "ctrl+shift+z", "ctrl+y"] {
    tab.press(key)
    expect shown_reading(tab, "Trial run") == "5 at 36.9" and tab.is_focused("Check run size")
  }

  tab.press("7")
  expect tab.value("Check run size") == "7"
}
