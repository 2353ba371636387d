// The marks that the plan has for the canes.
import ./calendar { Week, first_summer_week, start_of, weeks_in_year }
import ./gardens { neighbor_at }
import ./geometry { Point }
import ./network { Cane, Network }

// These are in centimeters. survey.css enlarges a mark to nearly the second where the plan is
// small.
pub const mark_radius = 19
pub const widest_mark_radius = 28

// A stump next door looks the same whether its runner lives or not, so it's never called dead.
pub table State | label: Str {
  new_shoot     | "new shoot"
  living        | "living cane"
  dead          | "dead cane"
  new_next_door | "new shoot next door"
  mown          | "mown shoot next door"
}

// `year` is the one in whose spring it was a new shoot, or 0 if that was before the first.
pub data Mark { at: Point, year: Int, state: State }

fn mark_of(cane: Cane, network: Network, week: Week) -> Mark {
  years_passed = cane.sprouted.ceil_div(weeks_in_year)
  is_new = week < start_of(years_passed) + first_summer_week
  state: State = if neighbor_at(cane.at) is not none {
    if is_new { :new_next_door } else { :mown }
  } else if network.has_starved_by(cane.joint, week) {
    :dead
  } else {
    if is_new { :new_shoot } else { :living }
  }

  Mark { at: cane.at, year: max(years_passed + 1, 0), state }
}

// The oldest comes first.
pub fn marks_in(network: Network, week: Week) -> List<Mark> {
  network.canes.filter(cane => cane.sprouted <= week).map(cane => mark_of(cane, network, week))
}

// The marks that a point is on, from the top down.
pub fn marks_under(marks: [Mark], at: Point) -> List<Mark> {
  is_on_one = marks.any(mark => mark.at.is_within(mark_radius, at))
  reach = if is_on_one { mark_radius } else { widest_mark_radius }
  marks.filter(mark => mark.at.is_within(reach, at)).reversed()
}
