// What the page says about the player's digging, and the plan's marks.
import ./rules/cane_marks { CaneMark }
import ./rules/game { Refusal, Trench, shortest_trench }
import ./rules/geometry { Point }

// This rounds down, so it never promises more barrier than there is.
pub fn as_meters(centimeters: Int) -> Text { "{centimeters / 100}.{centimeters / 10 % 10} m" }

pub fn report(trench: Trench) -> Text {
  if trench.struck.is_empty() { return "You struck no living runners." }
  "You cut {trench.struck.size.with_noun("runner", "runners")}, severing {trench.grams_severed} g of starch."
}

// The first of these marks is on top.
pub fn describe(marks: [CaneMark]) -> Text? {
  if marks.is_empty() { return none }
  marks.map(mark => "Year {mark.year}, {mark.state.label}.").join(" Under it: ")
}

pub table excuse(refusal: Refusal) -> Text {
  :game_over       => "The ten years are up."
  :not_your_garden => "You can only dig on your own side of the fence."
  :hard_ground     => "There's no digging through that."
  :too_short       => "Hold and drag to mark out at least {shortest_trench} cm of soil."
  :none_left       => "You haven't enough of that left."
}

pub const too_short_by_keys = "Mark out at least {shortest_trench} cm of soil with the arrows."
pub const no_digging_back = "This is the past. You can chalk and brush here, but not dig."

expect as_meters(1400) == "14.0 m" and as_meters(99) == "0.9 m"

expect describe([
  CaneMark { at: Point(0, 0), year: 8, state: :new_shoot },
  CaneMark { at: Point(0, 0), year: 2, state: :dead },
]) == "Year 8, new shoot. Under it: Year 2, dead cane."
