// The marks that the plan has for the canes.
import ./calendar { Week, first_summer_week, start_of, weeks_in_year }
import ./gardens { neighbor_at }
import ./geometry { Point }
import ./network { Cane, Network }

// These are in centimeters. survey.css enlarges a mark to nearly the second where the plan is
// small.
pub const mark_radius = 19
pub const widest_mark_radius = 28

// A stump next door looks the same whether its runner lives or not, so it's never called dead.
pub table State | label: Str {
  new_shoot     | "new shoot"
  living        | "living cane"
  dead          | "dead cane"
  new_next_door | "new shoot next door"
  mown          | "mown shoot next door"
}

// `year` is the one in whose spring it was a new shoot, or 0 if that was before the first.
pub data CaneMark { at: Point, year: Int, state: State }

fn mark_of(cane: Cane, network: Network, week: Week) -> CaneMark {
  years_passed = cane.sprouted.ceil_div(weeks_in_year)
  is_new = week < start_of(years_passed) + first_summer_week
  state: State = if neighbor_at(cane.at) is not none {
    if is_new { :new_next_door } else { :mown }
  } else if network.has_starved_by(cane.joint, week) {
    :dead
  } else {
    if is_new { :new_shoot } else { :living }
  }

  CaneMark { at: cane.at, year: max(years_passed + 1, 0), state }
}

// The mark tells just what could be seen of the cane by this week. Year 1 begins in week 0.
pub spec fn CaneMark.is_true_of(self, cane: Cane, network: Network, week: Week) -> Bool {
  (is_at_home, turn) = (neighbor_at(cane.at) is none, 52 * (@year - 1))
  has_starved =
    network.stores.pieces[network.joints[cane.joint].piece].starved is some(death) and death <= week
  @at == cane.at
    and cane.sprouted <= week
    and @year >= 0
    and cane.sprouted <= turn
    and (@year == 0 or turn - 52 < cane.sprouted)
    and (@state is :new_next_door | :mown) != is_at_home
    and (@state == :dead) == (is_at_home and has_starved)
}

// The oldest comes first.
pub fn marks_in(network: Network, week: Week) -> List<CaneMark> {
  spec standing = network.canes.filter(cane => cane.sprouted <= week)
  claim result.size == standing.size
  claim every k, cane in standing { result[k].is_true_of(cane, network, week) }

  network.canes.filter(cane => cane.sprouted <= week).map(cane => mark_of(cane, network, week))
}

// The marks that a point is on, from the top down.
pub fn marks_under(marks: [CaneMark], at: Point) -> List<CaneMark> {
  is_on_one = marks.any(mark => mark.at.is_within(mark_radius, at))
  reach = if is_on_one { mark_radius } else { widest_mark_radius }
  marks.filter(mark => mark.at.is_within(reach, at)).reversed()
}
