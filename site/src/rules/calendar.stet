// Time is counted in weeks from the player's first turn. Each year begins in late spring, when the
// shoots are up, and the years before the player moved in are negative.

pub type Week = Int

pub const weeks_in_year = 52
pub const years_in_game = 10

// When things happen in each year. Runners take one step in each of the running weeks.
pub const running_weeks: [Int; _] = [4, 7, 10, 13, 16, 19]
pub const weeks_to_grow = 3
pub const first_summer_week = 3
pub const midwinter = 35
pub const first_shooting_week = 44
pub const shooting_weeks = 5

pub fn start_of(year: Int) -> Week { year * weeks_in_year }

pub fn season_of(week: Week) -> Str {
  match week.floor_mod(weeks_in_year) {
    first_summer_week..=19 => "summer"
    20..=29 => "autumn"
    30..=41 => "winter"
    else => "spring"
  }
}
