// The game that's being played on the page.
import widgets/dialog
import widgets/toasts
import ./address
import ./rules/calendar { Week, start_of }
import ./rules/chalk { Chalk, Guess }
import ./rules/diary { Diary, Playthrough }
import ./rules/game { Game, TrenchKind }
import ./rules/gardens { Garden }
import ./rules/geometry { Line, Point }
import ./rules/judging { Judged, judge }
import ./rules/plan { Plan }
import ./rules/verdict { Verdict }
import ./rules/viewpoint { Viewpoint }
import ./saves
import ./wording { excuse, no_digging_back, report }

const weeks_a_second = 8.0
const replay_weeks_a_second = 26.0
const seconds_to_clear = 3.0

pub var game = address.first_game.game
pub var chalk = address.first_game.chalk

// Nothing is given away until the player clears the soil, which ends the last turn.
var has_ended = address.first_game.has_ended
pub live diary = Diary(@game, @chalk, @has_ended)

// The rules work out a whole year at once, and this date, which the page shows, then catches up.
pub var date = F64(@game.now())
live present_week = @date.floor().to_int_clamped()
pub live first_week = start_of(-@game.garden.head_start)
var is_paused = false

// Everything that's shown is as of `week`, which is in the past while the player looks back.
var viewpoint = Viewpoint.garden
pub live is_plan_open = @viewpoint != :garden
pub live is_looking_back = @viewpoint is :past(_)
pub live week = if @viewpoint is :past(year) { start_of(year) } else { @present_week }
pub live plan: Plan? = if @is_plan_open { Plan(@game, @week) } else { none }

pub live judged: List<Judged> = if @plan is some(shown) {
  judge(@chalk, @game, @week, shown.runners)
} else {
  []
}

pub live is_players_turn = @present_week == @game.now() and not @has_ended
pub live is_last_turn = @is_players_turn and @game.is_over()
pub live can_pass_year = @is_players_turn and not @game.is_over() and not @is_looking_back

pub var is_soil_clear = @has_ended
pub var clarity = 0.0
pub live verdict: Verdict? = if @has_ended { Verdict(@game, @chalk) } else { none }
pub live guesses: List<Guess> = if @has_ended { @chalk.guesses(@game.grove.network) } else { [] }

tested claim @is_players_turn or not @is_looking_back
tested claim not (@has_ended and @is_plan_open)
tested claim @has_ended or (@clarity == 0.0 and not @is_soil_clear)
tested claim @game.is_over() or not @has_ended

pub fn move_to(garden: Garden) { offer_new_game(garden, saves.unused_seed(garden)) }

pub fn start_over() { offer_new_game(@game.garden, @game.seed) }

// A game isn't finished until the player has been shown how it ends.
fn is_in_progress() -> Bool { not (@has_ended or @diary.is_untouched()) }

pub live is_asking = offer_new_game.running

action offer_new_game(garden: Garden, seed: u32) {
  skip if running

  if is_in_progress() {
    agrees = await dialog.confirm(
      "Give up this game?",
      detail: "It will be lost, and you'll start again from year 1 in {garden.title}.",
      accept: "Give it up",
      decline: "Keep playing",
      is_destructive: true,
    )

    if not agrees { return }
    saves.give_up(@diary)
  }

  start(garden, seed)
}

fn start(garden: Garden, seed: u32) { show(Playthrough { game: Game(garden, seed) }) }

// Fails, and changes nothing, if the rules refuse any of the digging.
pub fn take_up(saved: Diary) { show(saved.play_back()) }

fn show(take played: Playthrough) {
  (@game, @chalk, @has_ended) = (played.game, played.chalk, played.has_ended)
  (@date, @is_paused, @viewpoint) = (F64(@game.now()), false, :garden)
  (@is_soil_clear, @clarity) = (@has_ended, 0.0)
  Window.scroll("panel", 0, 0)
}

pub fn dig_trench(kind: TrenchKind, line: Line) {
  claim if (old @viewpoint) is :past(_) { Game.dig_trench never called }

  if @is_looking_back { return refuse(no_digging_back) }
  toasts.show(report(@game.dig_trench(kind, line))) catch refusal { refuse(excuse(refusal)) }
}

pub fn dig_hole(at: Point) {
  claim if (old @viewpoint) is :past(_) { Game.dig_hole never called }

  if @is_looking_back { return refuse(no_digging_back) }
  @game.dig_hole(at) catch refusal { refuse(excuse(refusal)) }
}

// Returns the place to go on from.
pub fn draw_chalk(from: Point, to: Point) -> Point {
  claim if @has_ended { @chalk == old @chalk }

  if @is_players_turn { @chalk.draw(from, to) } else { to }
}

pub fn brush_off(sweep: Line) {
  claim if @has_ended { @chalk == old @chalk }

  if @is_players_turn { @chalk.brush_off(sweep) }
}

fn refuse(reason: Str) { toasts.show(reason, kind: :warning) }

pub fn pass_year() {
  claim if @viewpoint is :past(_) { identical(@game, old @game) }

  if @can_pass_year { @game.pass_year() }
}

pub fn end_game() {
  claim if @has_ended and not old @has_ended {
    @game.year == 10 and (old @viewpoint) is not :past(_)
  }

  if @is_last_turn and not @is_looking_back {
    (@has_ended, @is_soil_clear, @viewpoint) = (true, true, :garden)
  }
}

pub fn switch_plan() {
  claim identical(@game, old @game) and @chalk == old @chalk and @has_ended == old @has_ended

  @viewpoint = if @is_plan_open or @has_ended { :garden } else { :plan }
}

pub fn step(by: Int) {
  claim identical(@game, old @game) and @chalk == old @chalk and @has_ended == old @has_ended

  if @is_players_turn { @viewpoint = @viewpoint.stepped(by, @game.year) }
}

pub fn advance(seconds: F64) {
  pace = if @has_ended { replay_weeks_a_second } else { weeks_a_second }
  if not @is_paused { @date = min(@date + seconds * pace, F64(@game.now())) }

  change = seconds / seconds_to_clear
  @clarity = (if @is_soil_clear { @clarity + change } else { @clarity - change }).clamp(0.0, 1.0)
}

pub fn clear_soil(is_clear: Bool) { @is_soil_clear = is_clear and @has_ended }

pub fn replay() { (@date, @is_paused) = (F64(@first_week), false) }

pub fn seek(to: Week) { (@date, @is_paused) = (F64(to), true) }
