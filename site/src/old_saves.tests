// Whatever an earlier version of the page saved has to open as it did then.
import json
import test_tabs { TabStorageArea, css, open_blank_tab, open_tab }
import ./browsing {
  chosen_title, enter_small_runs, expect_advice, expect_advice_from_2_g, expect_tray_trial,
  expect_typed_trial, listed, offer_labels, open_saved, place, weights_warning,
}
import ./fixtures { simple_job }

with test_tabs

const bare_rotor = `{"holes":["empty","empty","empty"],"kit":[],"trial_hole":0,"keeps_trial":false}`

test "a job that an earlier version saved is carried on, and doesn't come back afterward" {
  tab = open_blank_tab()
  tab.store(:local, "job", json.encode(simple_job()))
  tab.visit("/")
  place(tab, "2 g", 7)
  tab.reload()
  expect tab.count(css(".hole")) == 12 and tab.is_visible("Hole 7, 2 g")

  tab.store(:unsent, "job", "damaged")
  tab.reload()
  expect tab.count(css("#example")) == 1
}

test "a job from before the hole could be unchosen keeps its hole, even hole 1" {
  tab = open_saved(`{"rotor":` + bare_rotor + `}`)
  enter_small_runs(tab, in_hole: none)
  expect tab.count(css(".hole")) == 3
  expect listed(tab) == ["Remove the 2 g trial weight from hole 1"]
}

test "a job from before there was a log opens with the same advice, and an empty log" {
  holes = `["empty","empty",{"weight":2.00},"empty","blocked","empty"]`
  saved = [
    `{"rotor":{"holes":`
      + holes
      + `,"kit":[[0.50,4],[2.00,2]],"trial_hole":1,"keeps_trial":false},`,
    `"first":{"size":4.000,"angle":300.0},"trial_mass":2.00,"second":{"size":5.000,"angle":36.9},`,
    `"checks":[{"reading":{"size":2.000,"angle":100.0},"holes":` + holes + `}],`,
    `"limit":0.500,"unit":"mils","direction":"with_holes"}`,
  ]

  tab = open_saved(saved.join(""))
  expect offer_labels(tab) == ["1 change 1.08 mils", "2 changes 0.92 mils"]
  expect listed(tab) == ["Add 0.5 g to hole 4", "Add 0.5 g to hole 6"]
  expect tab.has_text(css("#log"), "No rotors are logged yet.")
}

test "a job that an earlier version saved after it stopped borrowing still has its warning" {
  tab = open_saved(`{"rotor":` + bare_rotor + `,"has_dropped_loan":true}`)
  expect tab.is_visible(weights_warning)
}

test "a job from before “From the tray” has a typed trial weight, and the same advice" {
  holes = List.filled_by(12, hole => if hole == 9 { `"blocked"` } else { `"empty"` }).join(",")
  saved = [
    `{"rotor":{"holes":[` + holes + `],`,
    `"kit":[[0.25,2],[0.50,4],[1.00,3],[2.00,2],[3.00,1],[5.00,1]],`,
    `"trial_hole":3,"keeps_trial":false},`,
    `"first":{"size":4.000,"angle":0.0},"trial_mass":2.00,"second":{"size":5.000,"angle":36.9},`,
    `"checks":[],"limit":0.500,"unit":"mm_per_second","direction":"with_holes",`,
    `"has_dropped_loan":false}`,
  ]

  tab = open_saved(saved.join(""))
  expect_typed_trial(tab, "2")
  expect_advice_from_2_g(tab)
  tab.click("Stays on")
  expect tab.is_visible("2 g, 2 in the tray")
}

test "a saved job that can't be read gives way to the example" {
  tab = open_tab("/")
  tab.store(
    each(TabStorageArea.local, TabStorageArea.unsent),
    "job",
    `{"rotor":{"holes":["trial"]}}`,
  )
  tab.reload()
  expect tab.count(css(".hole")) == 16
}

test "a job with a trial weight from the tray opens on the suggestion that was picked" {
  job = [
    `{"rotor":{"holes":["empty","empty","empty","trial","empty","empty","empty","empty","empty",`,
    `"blocked","empty","empty"],"kit":[[0.25,2],[0.50,4],[1.00,3],[2.00,2],[3.00,1],[5.00,1]],`,
    `"trial_hole":3,"keeps_trial":true,"tray_trial":3.00},"first":{"size":4.000,"angle":0.0},`,
    `"trial_mass":3.00,"second":{"size":6.020,"angle":48.4},"checks":[],"limit":0.500,`,
    `"unit":"mm_per_second","direction":"with_holes","has_dropped_loan":false}`,
  ]
  pick = [
    `{"changes":1,"first":{"size":4.000,"angle":0.0},"second":{"size":6.020,"angle":48.4},`,
    `"checks":[]}`,
  ]

  tab = open_saved(job.join(""))
  tab.store(:unsent, "pick", pick.join(""))
  tab.reload()
  expect_tray_trial(tab, "3")
  expect_advice(tab, "1.5", ["2.01", "0.41", "0.12"])
  expect tab.is_visible("3 g, 0 in the tray") and chosen_title(tab) == "1 weight"
  expect listed(tab) == ["Leave the 3 g trial weight in hole 4", "Add 5 g to hole 9"]
}
