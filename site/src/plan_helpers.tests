// What the tests of the plan's drawing share.
import test_tabs { BrowserTab, css }
import ./helpers { open_saved }
import ./rules/geometry { Line, Point }
import ./rules/samples { idle_game }

pub fn open_plan(years_passed: Int) -> BrowserTab {
  tab = open_saved(idle_game(years_passed))
  tab.press("p")
  tab
}

pub fn mark_at(x: Int, y: Int, state: Str) -> Text {
  css(".plan .mark.{state}[transform='translate({x} {y})']")
}

// The lines in one of the plan's paths.
pub fn lines_in(tab: BrowserTab, selector: Str) -> List<Line> {
  path = tab.attribute(css(".plan {selector}"), "d") else panic("{selector} has no path")
  numbers = path.replace("M", " ").replace("L", " ").words().list().filter_map(it => it.to_int())
  numbers.chunks(4).map(it => Line(Point(it[0], it[1]), Point(it[2], it[3])))
}

pub fn is_drawn(tab: BrowserTab, selector: Str, x: Int, y: Int) -> Bool {
  lines_in(tab, selector).any(line => line.passes_within(2, Point(x, y)))
}

pub const living_joints = ".runners:not(.lifeless) .joints"
