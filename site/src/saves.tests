import json
import test_tabs { css }
import ./browsing { open_job, pick_offer, place }
import ./fixtures { simple_job }
import ./job { Job }
import ./reading { Reading }

with test_tabs

type Act =
  | place
  | fit
  | weigh_trial
  | take_tray_trial
  | move_trial
  | set_limit
  | set_holes
  | undo
  | redo
  | pick

test "a tab that missed another's work shows it, and doesn't save over it" {
  set_time_limit(120s)
  tab = open_job(simple_job())
  place(tab, "1 g", 1)
  place(tab, "1 g", 2)
  tab.click("Undo")

  var newer = simple_job()
  newer.rotor.block(6)
  newer.add_check(Reading { size: 3.0, angle: 0.0 })
  tab.store(:unsent, "job", json.encode(newer), is_heard: false)
  match Act.all[each(0..Act.all.size)] {
    :place => place(tab, "2 g", 3)
    :fit => tab.click("Fit on the drawing")
    :weigh_trial => tab.type("Trial weight", "3")
    :take_tray_trial => tab.type("From the tray", "1 g")
    :move_trial => tab.type("In hole", "12")
    :set_limit => tab.type("Limit", "1")
    :set_holes => tab.type("Holes", "6")
    :undo => tab.click("Undo")
    :redo => tab.click("Redo")
    :pick => pick_offer(tab, "1 weight")
  }

  expect tab.stored(:unsent, "job") == json.encode(newer) and tab.stored(:unsent, "pick") is none
  expect tab.is_visible("Another tab has changed the job. Look it over, and try again.")
  expect tab.is_visible("Hole 7, blocked") and not tab.has_text(css("body"), "Undo brings")
  expect ["Trial weight", "From the tray", "In hole", "Limit", "Holes"].map(
    field => tab.value(field)
  ) == ["2", "", "3", "", "12"]

  place(tab, "2 g", 3)
  tab.reload()
  expect tab.is_visible("Hole 7, blocked") and tab.is_visible("Hole 3, 2 g")
}

test "a save that failed isn't mistaken for another tab's work" {
  tab = open_job(simple_job())
  tab.set_storage_full(true)
  place(tab, "1 g", 1)
  place(tab, "1 g", 2)
  expect tab.count(css(".seated")) == 2
}

// A test can't kill the browser, so this looks at where the job goes.
test "a reading is saved where it outlasts a crash" {
  tab = open_job(simple_job())
  tab.type("Trial run size", "9.9")
  expect json.try_decode<Job>(tab.stored(:unsent, "job") else "")?.second.size == 9.9
}
