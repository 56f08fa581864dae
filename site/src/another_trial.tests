// A trial only tells what its own weight did if no other is on the rotor.
import test_tabs { BrowserTab, css }
import ./browsing {
  enter_check, enter_reading, expect_advice, hole, listed, open_job, shown_reading,
}
import ./fixtures { small_job }
import ./job { Job }
import ./reading { Degrees, Entry }

with test_tabs

const warning = "Take every weight off the rotor before the trial."
const all_off = "Take every weight off the rotor, and run again with a heavier trial weight."
const trial_off = "Take the 0.5 g off, and run again with a heavier trial weight."

// The trial really read 10.6°, which is too small a change.
fn open_light_trial(angle: Degrees) -> BrowserTab {
  open_job(Job { ..small_job(), trial_mass: 0.5, second: Entry { size: 4.07, angle } })
}

fn open_with_weights_fitted() -> BrowserTab {
  tab = open_light_trial(16.0)
  enter_check(tab, "1.34", "8.1")
  tab.click("As suggested")
  tab
}

fn has_both_weights(tab: BrowserTab) -> Bool {
  tab.is_visible("Hole 2, 0.25 g") and tab.is_visible("Hole 7, 2 g")
}

test "another trial has the fitted weights taken off, in one step of Undo" {
  tab = open_with_weights_fitted()
  tab.type("Trial run angle", "10.6")
  expect has_both_weights(tab) and tab.is_visible(all_off) and not tab.is_visible(trial_off)
  tab.click("Enter another trial")
  expect tab.count(css(".seated")) == 1 and tab.is_visible("Hole 10, blocked")
  expect tab.is_visible("0.25 g, 2 in the tray") and tab.is_visible("2 g, 2 in the tray")
  expect tab.value("In hole") == "3" and tab.is_visible(css(".runs p", text: warning))

  tab.click("Undo")
  expect tab.value("Trial weight") == "0.5" and shown_reading(tab, "Trial run") == "4.07 at 10.6"
  expect tab.count(css(".checks li")) == 1 and has_both_weights(tab) and not tab.is_visible(warning)

  tab.click("Redo")
  tab.reload()
  expect tab.is_visible(warning)
  tab.type("Trial weight", "1")
  enter_reading(tab, "Trial run", "4.27", "20.6")
  expect_advice(tab, "1.5", ["0.51", "0.13", "0.06"])
  expect listed(tab).filter(step => step.starts_with("Remove"))
    == ["Remove the 1 g trial weight from hole 4"]
  expect not tab.is_visible(warning)
}

test "a check run's weights have to come off, even if they're no longer drawn" {
  tab = open_with_weights_fitted()
  for number in [2, 7] { tab.press_in(hole(number), "delete") }
  tab.type("Trial run angle", "10.6")
  expect tab.is_visible(all_off)
  tab.click("Enter another trial")
  expect tab.is_visible(warning)
}

test "with no other weight on, only the trial weight has to come off" {
  tab = open_light_trial(10.6)
  tab.click(each("Comes off", "Stays on"))
  expect tab.is_visible(trial_off) and not tab.is_visible(all_off)
  tab.click("Enter another trial")
  expect tab.value("Trial weight") == "" and not tab.is_visible(warning)
}
