// The game that's being played on the page.
import router
import storage
import widgets/dialog
import widgets/toasts
import ./rules/calendar { Week, start_of }
import ./rules/chalk { Chalk, Guess }
import ./rules/diary { Diary }
import ./rules/game { Game, TrenchKind }
import ./rules/gardens { Garden }
import ./rules/geometry { Line, Point }
import ./rules/judging { Judged, judge }
import ./rules/plan { Plan }
import ./rules/verdict { Verdict }
import ./rules/viewpoint { Viewpoint }
import ./wording { excuse, no_digging_back, report }

const weeks_a_second = 8.0
const replay_weeks_a_second = 26.0
const seconds_to_clear = 3.0

// Each tab keeps its own game, and a new tab takes up the one that was last played in any.
live in_this_tab = storage.slot<Diary?>("game", none, area: :tab)
live last_played = storage.slot<Diary?>("last-played", none)

var opening = first_game()
pub var game = @opening.0
pub var chalk = @opening.1

// Nothing is given away until the player clears the soil, which ends the last turn.
var has_ended = @opening.2
live diary = Diary(@game, @chalk, @has_ended)

// The rules work out a whole year at once, and this date, which the page shows, then catches up.
pub var date = F64(@game.now())
live present_week = @date.floor().to_int_clamped()
pub live first_week = start_of(-@game.garden.head_start)
var is_paused = false

// Everything that's shown is as of `week`, which is in the past while the player looks back.
var viewpoint = Viewpoint.garden
pub live is_plan_open = @viewpoint != :garden
pub live is_looking_back = @viewpoint is :past(_)
pub live week = if @viewpoint is :past(year) { start_of(year) } else { @present_week }
pub live plan: Plan? = if @is_plan_open { Plan(@game, @week) } else { none }
pub live judged: List<Judged> = if @is_plan_open { judge(@chalk, @game, @week) } else { [] }

pub live is_players_turn = @present_week == @game.now() and not @has_ended
pub live is_last_turn = @is_players_turn and @game.is_over()
pub live can_pass_year = @is_players_turn and not @game.is_over() and not @is_looking_back

pub var is_soil_clear = @has_ended
pub var clarity = 0.0
pub live verdict: Verdict? = if @has_ended { Verdict(@game, @chalk) } else { none }
pub live guesses: List<Guess> = if @has_ended { @chalk.guesses(@game.grove.network) } else { [] }

tested claim @is_players_turn or not @is_looking_back
tested claim not (@has_ended and @is_plan_open)
tested claim @has_ended or (@clarity == 0.0 and not @is_soil_clear)
tested claim @game.is_over() or not @has_ended

// An address such as /?garden=lawn&seed=7 always gives the same puzzle, so a saved game is only
// taken up if it fits the address.
fn first_game() -> (Game, Chalk, Bool) {
  garden = Garden.from_name(router.query("garden") else "")
  seed = u32.of((router.query("seed") else "").to_int() else -1)
  for slot in [@in_this_tab.value, @last_played.value] {
    saved = slot else continue
    if (garden else saved.garden) == saved.garden and (seed else saved.seed) == saved.seed {
      return (saved.play_back() catch _ { continue }, saved.chalk, saved.has_ended())
    }
  }

  (Game(garden else :pond, seed else new_seed()), Chalk(), false)
}

// Merely opening a page mustn't replace the game that was last played.
var has_opened = false

task save {
  restart on @diary

  @in_this_tab.set(@diary)
  if @has_opened { @last_played.set(@diary) }
  @has_opened = true

  // An older save would give back the chalk to a player who has seen the runners.
  if @has_ended and @in_this_tab.has_failed { _ = Storage.set(:tab, "game", none) }
  if @has_ended and @last_played.has_failed { _ = Storage.set(:local, "last-played", none) }
}

task show_address {
  restart on @game.garden, @game.seed

  router.replace("?garden={@game.garden.name}&seed={@game.seed}")
}

fn new_seed() -> u32 { u32(Random.below(100_000)) }

pub fn move_to(garden: Garden) { offer_new_game(garden, new_seed()) }

pub fn start_over() { offer_new_game(@game.garden, @game.seed) }

// A game isn't finished until the player has been shown how it ends.
fn is_in_progress() -> Bool {
  has_dug = not (@game.trenches.is_empty() and @game.holes.is_empty())
  not @has_ended and (has_dug or not @chalk.marks.is_empty() or @game.year > 0)
}

pub live is_asking = offer_new_game.running

action offer_new_game(garden: Garden, seed: u32) {
  skip if running

  if is_in_progress() {
    agrees = await dialog.confirm(
      "Give up this game?",
      detail: "It will be lost, and you'll start again from year 1 in {garden.title}.",
      accept: "Give it up",
      decline: "Keep playing",
      is_destructive: true,
    )

    if not agrees { return }
  }

  start(garden, seed)
}

fn start(garden: Garden, seed: u32) {
  (@game, @chalk) = (Game(garden, seed), Chalk())
  (@date, @is_paused, @viewpoint) = (0.0, false, :garden)
  (@has_ended, @is_soil_clear, @clarity) = (false, false, 0.0)
  Window.scroll("panel", 0, 0)
}

pub fn dig_trench(kind: TrenchKind, line: Line) {
  claim if (old @viewpoint) is :past(_) { Game.dig_trench never called }

  if @is_looking_back { return refuse(no_digging_back) }
  toasts.show(report(@game.dig_trench(kind, line))) catch refusal { refuse(excuse(refusal)) }
}

pub fn dig_hole(at: Point) {
  claim if (old @viewpoint) is :past(_) { Game.dig_hole never called }

  if @is_looking_back { return refuse(no_digging_back) }
  @game.dig_hole(at) catch refusal { refuse(excuse(refusal)) }
}

// Returns the place to go on from.
pub fn draw_chalk(from: Point, to: Point) -> Point {
  claim if @has_ended { @chalk == old @chalk }

  if @is_players_turn { @chalk.draw(from, to) } else { to }
}

pub fn brush_off(sweep: Line) {
  claim if @has_ended { @chalk == old @chalk }

  if @is_players_turn { @chalk.brush_off(sweep) }
}

fn refuse(reason: Str) { toasts.show(reason, kind: :warning) }

pub fn pass_year() {
  claim if @viewpoint is :past(_) { identical(@game, old @game) }

  if @can_pass_year { @game.pass_year() }
}

pub fn end_game() {
  claim if @has_ended and not old @has_ended {
    @game.year == 10 and (old @viewpoint) is not :past(_)
  }

  if @is_last_turn and not @is_looking_back {
    (@has_ended, @is_soil_clear, @viewpoint) = (true, true, :garden)
  }
}

pub fn switch_plan() {
  claim identical(@game, old @game) and @chalk == old @chalk and @has_ended == old @has_ended

  @viewpoint = if @is_plan_open or @has_ended { :garden } else { :plan }
}

pub fn step(by: Int) {
  claim identical(@game, old @game) and @chalk == old @chalk and @has_ended == old @has_ended

  if @is_players_turn { @viewpoint = @viewpoint.stepped(by, @game.year) }
}

pub fn advance(seconds: F64) {
  pace = if @has_ended { replay_weeks_a_second } else { weeks_a_second }
  if not @is_paused { @date = min(@date + seconds * pace, F64(@game.now())) }

  change = seconds / seconds_to_clear
  @clarity = (if @is_soil_clear { @clarity + change } else { @clarity - change }).clamp(0.0, 1.0)
}

pub fn clear_soil(is_clear: Bool) { @is_soil_clear = is_clear and @has_ended }

pub fn replay() { (@date, @is_paused) = (F64(@first_week), false) }

pub fn seek(to: Week) { (@date, @is_paused) = (F64(to), true) }
