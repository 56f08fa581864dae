import test_tabs { css, open_tab }
import ./browsing { bin, hole, open_job, place, points_to, predicted }
import ./fixtures { simple_job }

with test_tabs

test "a weight is placed, moved and returned by clicks" {
  tab = open_job(simple_job())
  place(tab, "2 g", 7)
  expect tab.is_visible("Hole 7, 2 g") and tab.is_disabled("2 g, 0 in the tray")
  expect predicted(tab) == "1.00 mm/s at 0°"

  tab.click(hole(7))
  tab.click(hole(1))
  expect tab.is_visible("Hole 7, empty") and predicted(tab) == "7.00 mm/s at 0°"

  tab.click(hole(1))
  tab.click("Return it to the tray")
  expect tab.is_visible("2 g, 1 in the tray") and predicted(tab) == "4.00 mm/s at 0°"
}

test "a held weight shows where it would help, and what it would do" {
  tab = open_job(simple_job())
  tab.click(bin("2 g"))
  expect tab.attribute(css(".best"), "id") == "hole-7" and tab.count(css(".helps")) == 5
  tab.hover(hole(7))
  expect tab.is_visible("If you put it there") and predicted(tab) == "1.00 mm/s at 0°"
  expect points_to(tab, ".predicted", 0.0, -36.8)
  tab.press("escape")
  expect predicted(tab) == "4.00 mm/s at 0°" and tab.count(css(".helps")) == 0
}

test "a blocked hole and a full one refuse a weight, which stays in the hand" {
  tab = open_job(simple_job())
  tab.click("Block a hole")
  tab.click(hole(7))
  place(tab, "1 g", 6)
  place(tab, "2 g", 7)
  expect tab.is_visible("That hole is blocked.")
  tab.click(hole(6))
  expect tab.is_visible("That hole already has a weight.")
  tab.click(hole(8))
  expect ["Hole 6, 1 g", "Hole 7, blocked", "Hole 8, 2 g"].all(label => tab.is_visible(label))

  tab.click(hole(7))
  tab.click("Unblock hole 7")
  expect tab.is_visible("Hole 7, empty")
}

test "it can all be done with the keys" {
  tab = open_job(simple_job())
  tab.press_in(bin("1 g"), "enter")
  tab.press_in(hole(1), "left")
  tab.press("enter")
  expect tab.is_focused("Hole 12, 1 g")
  tab.press("delete")
  expect tab.is_focused("Hole 12, empty")
  tab.press("ctrl+z")
  expect tab.is_visible("Hole 12, 1 g")
}

test "Undo takes a weight out of the hand, and Redo's work outlasts a reload" {
  tab = open_job(simple_job())
  place(tab, "2 g", 7)
  tab.click(hole(7))
  tab.click("Undo")
  tab.click(hole(2))
  expect tab.is_visible("Hole 2, empty") and tab.is_disabled("Undo")
  tab.click("Redo")
  tab.reload()
  expect tab.is_visible("Hole 7, 2 g")
}

test "two tabs can't both use the last weight, or undo each other's work" {
  one = open_job(simple_job())
  other = open_tab("/")
  place(one, "1 g", 1)
  one.click(bin("2 g"))
  place(other, "2 g", 7)
  one.click(hole(8))
  expect one.is_visible("Hole 7, 2 g") and one.is_visible("Hole 8, empty")
  expect other.is_visible("Hole 1, 1 g") and one.is_disabled("Undo")
}
