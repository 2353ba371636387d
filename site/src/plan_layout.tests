// Where the plan and its words go, in windows of different shapes.
import test_tabs { BrowserTab, css }
import ./helpers { open_saved, pixel_of }
import ./plan_helpers { mark_at, open_plan }
import ./rules/geometry { Point }
import ./rules/samples { idle_game }

with test_tabs

test "the plan has the garden's place and scale, in a window of any shape" {
  set_time_limit(5m)
  tab = open_plan(7)
  (wide, high) = each((1280, 800), (1900, 500), (390, 760))
  tab.resize(wide, high)
  canvas = tab.bounding_box(css("canvas"))
  for (at, state) in [(Point(500, 488), "living"), (Point(1094, -192), "new_next_door")] {
    (box, (x, y)) = (tab.bounding_box(mark_at(at.x, at.y, state)), pixel_of(tab, at))
    expect (box.x + box.width / 2.0 - canvas.x - x).abs() < 1.0
    expect (box.y + box.height / 2.0 - canvas.y - y).abs() < 1.0
  }
}

test "on a phone the numbers at home are clear, and the whole plan shows while stepping" {
  set_time_limit(5m)
  tab = open_plan(10)
  tab.resize(390, 760)
  (sheet, buttons) =
    (tab.bounding_box(css(".plan")), tab.bounding_boxes(css(".plan-controls button")))
  expect sheet == tab.bounding_box(css("canvas")) and sheet.y == 0.0 and sheet.width == 390.0
  expect buttons.all(box => box.y > sheet.height and box.y + box.height < 760.0)

  // A line of 9 px type is at least 10 px high.
  expect tab.bounding_boxes(css(".plan .mark:has(circle) text")).all(box => box.height >= 10.0)
  rings = tab.bounding_boxes(css(".plan .mark circle"))
  expect rings.size == 121
  for k, ring in rings {
    expect rings[..k].all(other => (ring.x - other.x).hypot(ring.y - other.y) > 12.0)
  }

  for button in ["Earlier", "Earlier", "Later", "Later"] {
    tab.click(button)
    expect tab.bounding_box(css(".plan")) == sheet
    expect tab.bounding_boxes(css(".plan-controls button")) == buttons
    expect tab.bounding_box(css(".hint")).y > pixel_of(tab, Point(0, 1040)).1
  }

  expect not tab.overflows_horizontally(css("aside"))
}

fn open_overrun_plan() -> BrowserTab {
  tab = open_saved(idle_game(10, seed: 42))
  tab.press("p")
  tab
}

test "no cane's mark can cover the title or the stamp, in a window of any shape" {
  set_time_limit(5m)
  tab = open_overrun_plan()
  for (wide, high) in [(1280, 800), (1900, 500), (1239, 800), (800, 850), (844, 390), (390, 760)] {
    tab.resize(wide, high)
    (north, south) = (pixel_of(tab, Point(0, -230 - 28)).1, pixel_of(tab, Point(0, 1000 + 28)).1)
    sheet = tab.bounding_box(css(".plan"))
    for (key, words) in [("[", "The Lily Pond, The past"), ("]", "The Lily Pond")] {
      tab.press(key)
      expect tab.texts(css(".title, .stamp")).join(", ") == words
      marks = tab.bounding_boxes(css(".plan .mark"))
      for box in tab.bounding_boxes(css(".title, .stamp")) {
        expect not marks.any(mark => mark.overlaps(box))
        expect 0.0 <= box.y and box.y + box.height <= sheet.height
        expect box.y + box.height <= north or south <= box.y
      }
    }
  }
}

test "no hint covers the title or the stamp" {
  set_time_limit(5m)
  tab = open_overrun_plan()
  (wide, high) = each((1280, 800), (844, 390), (390, 760))
  tab.resize(wide, high)
  for key in "tab 2 3 4 5 [ 4 1".split(' ') {
    tab.press(key)
    for hint in [tab.bounding_box(css(".hint")), tab.bounding_box(css("#keys"))] {
      expect not tab.bounding_boxes(css(".title, .stamp")).any(box => box.overlaps(hint))
    }
  }
}
