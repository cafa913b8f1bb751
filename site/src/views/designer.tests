import test_tabs { BrowserTab, css, open_blank_tab, open_tab }
import ../browsing { saved_plan }
import ../rules/frame { Frame }

with test_tabs

fn open_designer() -> BrowserTab {
  tab = open_tab("/")
  tab.resize(1400, 900)
  tab.click("Layouts")
  tab
}

// The saved frames of the weekly layout, whose first seven are the days.
fn frames(tab: BrowserTab) -> List<Frame> { saved_plan(tab).weekly.blocks.map(it => it.frame) }

// Pulls Monday's bottom corner down by some rows, and keeps hold of it. Monday has four rows.
fn stretch_monday(tab: BrowserTab, rows: F64) {
  tab.click("Monday block")
  (monday, whole) = (tab.bounding_box(css(".block.selected")), tab.bounding_box(css(".design")))
  (x, y) = (monday.x + monday.width - whole.x, monday.y + monday.height - whole.y)
  tab.point_at(css(".design"), x, y)
  tab.pointer_down()
  tab.point_at(css(".design"), x, y + rows * monday.height / 4.0)
}

test "stretching a day shrinks the next, as one step for Undo" {
  tab = open_designer()
  stretch_monday(tab, 2.0)
  tab.pointer_up()
  expect frames(tab)[..2] == [Frame(0, 2, 12, 6), Frame(0, 8, 12, 2)]
  tab.click("Undo")
  expect frames(tab)[0] == Frame(0, 2, 12, 4) and tab.is_disabled("Undo")
}

test "a day can't be stretched over another" {
  tab = open_designer()
  stretch_monday(tab, 4.0)
  expect tab.has_text(css(".hint"), "no room")
  tab.pointer_up()
  expect tab.is_disabled("Undo") and tab.count(css(".text-date")) == 7
}

test "two days swap across the fold, and their dates go with them" {
  tab = open_designer()
  tab.drag("Monday block", "Friday block")
  expect frames(tab)[0] == Frame(12, 6, 12, 4) and frames(tab)[4] == Frame(0, 2, 12, 4)
  expect tab.bounding_box("Monday block").overlaps(tab.bounding_box(css(".text-date", text: "4")))
}

test "Escape abandons a drag" {
  tab = open_designer()
  height = tab.bounding_box("Monday block").height
  stretch_monday(tab, 1.0)
  expect tab.bounding_box("Monday block").height > height
  tab.press("escape")
  tab.pointer_up()
  expect tab.bounding_box("Monday block").height == height and tab.is_disabled("Undo")
}

test "a drop doesn't overwrite what another tab did during the drag" {
  (tab, other) = (open_designer(), open_designer())
  stretch_monday(tab, 1.0)
  other.click("Columns")
  tab.pointer_up()
  expect frames(tab)[0] == Frame(3, 2, 3, 12)
}

test "a touch that's canceled changes nothing" {
  tab = open_blank_tab()
  tab.add_touch_screen()
  tab.visit("/")
  tab.click("Layouts")
  before = tab.bounding_box("Monday block")
  tab.finger_down("Monday block", 40.0, 20.0)
  tab.finger_move("Tuesday block", 40.0, 20.0)
  expect tab.bounding_box("Monday block") != before
  tab.cancel_touch()
  expect tab.bounding_box("Monday block") == before and tab.is_disabled("Undo")
}

test "the keys resize, move and remove a block, but not a day" {
  tab = open_designer()
  tab.click("Monday block")
  tab.press("shift+left")
  tab.press("right")
  expect frames(tab)[0] == Frame(1, 2, 11, 4)
  tab.press("delete")
  tab.press("delete")
  expect tab.count(css(".toast"), showing: "have to stay") == 1
  tab.click("Notes: To do block")
  tab.press("delete")
  tab.press("delete")
  expect frames(tab).size == 11
}

test "each arrow key goes its own way" {
  tab = open_designer()
  tab.click("Monday block")
  for key in ["shift+up", "shift+left", "down", "right", "left"] { tab.press(key) }
  expect frames(tab)[0] == Frame(0, 3, 11, 3)
}

test "an arrow key takes a day across the fold" {
  tab = open_designer()
  tab.click("Compact")
  tab.click("Two facing pages")
  tab.press_in("Tuesday block", "right")
  expect frames(tab)[1] == Frame(12, 2, 6, 4)
}

test "an arrow key swaps two days that can't shrink" {
  tab = open_designer()
  tab.click("Columns")
  tab.press_in("Monday block", "right")
  expect frames(tab)[..2] == [Frame(6, 2, 3, 12), Frame(3, 2, 3, 12)]
}
