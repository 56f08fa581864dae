import json
import test_tabs { css, wait }
import ./browsing { open_job, place }
import ./fixtures { simple_job }

with test_tabs

test "a tab that missed another's work doesn't save over it" {
  tab = open_job(simple_job())
  var newer = simple_job()
  newer.rotor.block(6)
  tab.store(:local, "job", json.encode(newer), is_heard: false)
  place(tab, "1 g", 1)
  tab.reload()
  expect tab.is_visible("Hole 7, blocked")
}
