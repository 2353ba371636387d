// The game that's being played on the page.
import router
import widgets/toasts
import ./rules/chalk { Chalk }
import ./rules/game { Game, Refusal, TrenchKind }
import ./rules/gardens { Garden }
import ./rules/geometry { Line, Point }
import ./wording { excuse, report }

const weeks_a_second = 8.0

pub var game = first_game()
pub var chalk = Chalk()

// The rules work out a whole year at once, and this date, which the page shows, then catches up.
pub var date = 0.0
pub live week = @date.floor().to_int_clamped()

pub live is_players_turn = @week == @game.now() and not @game.is_over()

// An address such as /?garden=lawn&seed=7 always gives the same puzzle.
fn first_game() -> Game {
  garden = Garden.from_name(router.query("garden") else "") else Garden.pond
  seed = u32.of((router.query("seed") else "").to_int() else -1) else new_seed()
  Game(garden, seed)
}

fn new_seed() -> u32 { u32(Random.below(100_000)) }

pub fn dig_trench(kind: TrenchKind, line: Line) {
  toasts.show(report(@game.dig_trench(kind, line))) catch refusal { refuse(refusal) }
}

pub fn dig_hole(at: Point) {
  @game.dig_hole(at) catch refusal { refuse(refusal) }
}

// Returns the place to go on from.
pub fn draw_chalk(from: Point, to: Point) -> Point {
  if @is_players_turn { @chalk.draw(from, to) } else { to }
}

pub fn brush_off(sweep: Line) {
  if @is_players_turn { @chalk.brush_off(sweep) }
}

fn refuse(refusal: Refusal) { toasts.show(excuse(refusal), kind: :warning) }

pub fn pass_year() {
  if @is_players_turn { @game.pass_year() }
}

pub fn advance(seconds: F64) {
  @date = min(@date + seconds * weeks_a_second, F64(@game.now()))
}
