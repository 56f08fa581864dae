// If three changes can meet the limit, the page has to offer some that do.
import test_tabs { BrowserTab, css, open_tab }
import ./browsing { listed, open_job }
import ./fixtures { simple_job }
import ./job { Job }

fn figures(tab: BrowserTab) -> List<Text> { tab.texts(css(".offer span")) }

fn selected(tab: BrowserTab) -> List<Text> { tab.texts(css(`[aria-selected="true"] b`)) }

fn open_with_another_trial(limit: Str) -> BrowserTab {
  tab = open_tab("/")
  tab.type("Trial run size", "7")
  tab.type("Trial run angle", "220")
  tab.type("Limit", limit)
  tab
}

test "heavier weights are offered if only they meet the limit" with test_tabs {
  tab = open_with_another_trial("0.2")
  expect figures(tab) == ["1.82 mm/s", "0.46 mm/s", "0.06 mm/s"] and selected(tab) == ["3 weights"]
  expect listed(tab)[1..] == ["Add 1 g to hole 6", "Add 0.25 g to hole 8", "Add 2 g to hole 16"]
  expect tab.texts(css("#outcome")) == ["That should leave 0.06 mm/s at 306°, within the limit."]
}

test "the light weights stay if they meet the limit, or if nothing does" with test_tabs {
  (limit, verdict) =
    each(("0.25", "within the limit."), ("0.05", "over the limit. Add other sizes"))
  tab = open_with_another_trial(limit)
  expect figures(tab) == ["1.82 mm/s", "0.46 mm/s", "0.22 mm/s"] and selected(tab) == ["3 weights"]
  expect listed(tab)[1..] == ["Add 0.5 g to hole 1", "Add 1 g to hole 2", "Add 0.25 g to hole 11"]
  expect tab.has_text(css("#outcome"), verdict)
}

test "two weights that meet the limit replace any suggestion of two or more" with test_tabs {
  var job = Job { ..simple_job(), limit: 0.3 }
  job.rotor.drop_size(2.0)
  job.rotor.stock(1.0, 1)
  job.rotor.stock(3.0, 1)
  job.rotor.stock(5.0, 1)
  tab = open_job(job)
  expect tab.texts(css(".offer")) == ["1 weight 0.50 mm/s", "2 weights 0.29 mm/s"]
  expect selected(tab) == ["2 weights"]
  expect listed(tab)[1..] == ["Add 3 g to hole 3", "Add 5 g to hole 8"]
}

test "after a check run, a weight is swapped if that meets the limit" with test_tabs {
  tab = open_tab("/")
  tab.click("Fit on the drawing")
  tab.type("Check run size", "0.7")
  tab.type("Check run angle", "120")
  tab.press("enter")
  tab.type("Limit", "0.05")
  expect figures(tab) == ["0.24 mm/s", "0.07 mm/s", "0.01 mm/s"] and selected(tab) == ["3 changes"]
  expect listed(tab) == ["Remove 2 g from hole 12", "Add 1 g to hole 3", "Add 3 g to hole 12"]
}
