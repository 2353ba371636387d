// The date that the page shows. The rules work out a whole year at once, and this then catches up.
import ./address
import ./play
import ./rules/calendar { Week, start_of }

const weeks_a_second = 8.0
const replay_weeks_a_second = 26.0

pub var date = F64(address.first_game.game.now())
pub live week = @date.floor().to_int_clamped()
pub live first_week = start_of(-play.game.garden.head_start)
var is_paused = false

pub fn advance(seconds: F64) {
  pace = if play.has_ended { replay_weeks_a_second } else { weeks_a_second }
  if not @is_paused { @date = min(@date + seconds * pace, F64(play.game.now())) }
}

pub fn run_from(from: Week) { (@date, @is_paused) = (F64(from), false) }

pub fn replay() { run_from(@first_week) }

pub fn seek(to: Week) { (@date, @is_paused) = (F64(to), true) }
