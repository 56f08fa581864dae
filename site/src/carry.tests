import test_tabs { BrowserTab, css }
import ./browsing { bin, hole, open_job, place, predicted }
import ./fixtures { simple_job }

with test_tabs

// Presses on `target`, and moves to a point of the drawing without letting go.
fn carry(tab: BrowserTab, target: Str, x: F64, y: F64) {
  tab.point_at(target, 20.0, 20.0)
  tab.pointer_down()
  tab.point_at(css("#dial"), 0.0, 0.0)
  tab.point_at(css("#dial"), x, y)
}

test "the arrow follows a weight that's dragged in, across and off the rotor" {
  tab = open_job(simple_job())
  carry(tab, bin("2 g"), 30.0, 240.0)
  expect predicted(tab) == "1.00 mm/s at 0°" and tab.is_visible("Hole 7, empty")
  tab.pointer_up()
  expect tab.is_visible("Hole 7, 2 g") and not tab.is_visible("Cancel")

  carry(tab, hole(7), 252.0, 0.0)
  tab.pointer_up()
  expect tab.is_visible("Hole 4, 2 g") and predicted(tab) == "5.00 mm/s at 37°"
  expect not tab.is_visible("Cancel")

  carry(tab, hole(4), -310.0, 310.0)
  tab.pointer_up()
  expect tab.is_visible("2 g, 1 in the tray") and predicted(tab) == "4.00 mm/s at 0°"
}

test "a weight that's dropped on the dial or on a blocked hole goes back where it was" {
  tab = open_job(simple_job())
  carry(tab, "Block a hole", 0.0, 252.0)
  tab.pointer_up()
  place(tab, "2 g", 1)
  carry(tab, hole(1), 0.0, 252.0)
  tab.pointer_up()
  expect tab.is_visible("That hole is blocked.")
  carry(tab, hole(1), 50.0, 50.0)
  tab.pointer_up()
  expect tab.is_visible("Hole 1, 2 g") and tab.is_visible("Hole 7, blocked")
}

test "Escape or Undo in the middle of a drag calls it off" {
  key = each("escape", "ctrl+z")
  tab = open_job(simple_job())
  place(tab, "1 g", 1)
  carry(tab, hole(1), 0.0, 252.0)
  expect tab.count(css(".carried")) == 1
  tab.press(key)
  tab.pointer_up()
  expect tab.is_visible("Hole 7, empty") and tab.count(css(".carried")) == 0
  expect tab.is_visible("Hole 1, 1 g") == (key == "escape")
}

test "a finger can drag or tap, and a touch that's interrupted changes nothing" {
  tab = open_job(simple_job())
  tab.finger_down(bin("2 g"), 20.0, 20.0)
  tab.finger_move(css("#dial"), 0.0, 252.0)
  tab.cancel_touch()
  expect tab.is_visible("Hole 7, empty") and predicted(tab) == "4.00 mm/s at 0°"

  tab.finger_down(bin("2 g"), 20.0, 20.0)
  tab.finger_move(css("#dial"), 0.0, 252.0)
  tab.finger_up()
  tab.tap(bin("1 g"))
  tab.tap(hole(6))
  expect tab.is_visible("Hole 7, 2 g") and tab.is_visible("Hole 6, 1 g")
}

test "a hole and its number are drawn where a drop finds them" {
  tab = open_job(simple_job())
  expect tab.attribute(css(".hole-number", text: "4"), "transform")?.starts_with("translate(306.0 ")
    == true
  disc = tab.bounding_box(css("#disc"))
  tab.click(bin("2 g"))
  tab.point_at(css("#disc"), 0.894 * disc.width, 0.5 * disc.height)
  tab.pointer_down()
  tab.pointer_up()
  expect tab.is_visible("Hole 4, 2 g")
}
