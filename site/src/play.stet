// The game that's being played on the page, and the player's moves.
import widgets/toasts
import ./address
import ./clock
import ./rules/aiming { Aim }
import ./rules/chalk { Guess }
import ./rules/diary { Diary, Playthrough }
import ./rules/game { Game, TrenchKind }
import ./rules/gardens { Garden }
import ./rules/geometry { Line, Point }
import ./rules/verdict { Verdict }
import ./viewing
import ./wording { excuse, no_digging_back, report }

pub var game = address.first_game.game
pub var chalk = address.first_game.chalk

// Nothing is given away until the player clears the soil, which ends the last turn.
pub var has_ended = address.first_game.has_ended
pub live diary = Diary(@game, @chalk, @has_ended)

pub live is_players_turn = clock.week == @game.now() and not @has_ended
pub live is_last_turn = @is_players_turn and @game.is_over()
pub live can_pass_year = @is_players_turn and not @game.is_over() and not viewing.is_looking_back

pub live verdict: Verdict? = if @has_ended { Verdict(@game, @chalk) } else { none }
pub live guesses: List<Guess> = if @has_ended { @chalk.guesses(@game.grove.network) } else { [] }

tested claim @game.is_over() or not @has_ended

pub fn start(garden: Garden, seed: u32) { show(Playthrough { game: Game(garden, seed) }) }

// Fails, and changes nothing, if the rules refuse any of the digging.
pub fn take_up(saved: Diary) { show(saved.play_back()) }

fn show(take played: Playthrough) {
  (@game, @chalk, @has_ended) = (played.game, played.chalk, played.has_ended)
  clock.run_from(@game.now())
  viewing.reset()
  Window.scroll("panel", 0, 0)
}

pub fn dig_trench(kind: TrenchKind, aim: Aim) {
  claim if (old viewing.viewpoint) is :past(_) { Game.dig_trench never called }

  if viewing.is_looking_back { return refuse(no_digging_back) }
  toasts.show(report(@game.dig_trench(kind, aim.trench()))) catch refusal {
    refuse(excuse(refusal))
  }
}

pub fn dig_hole(at: Point) {
  claim if (old viewing.viewpoint) is :past(_) { Game.dig_hole never called }

  if viewing.is_looking_back { return refuse(no_digging_back) }
  @game.dig_hole(at) catch refusal { refuse(excuse(refusal)) }
}

// Returns the place to go on from.
pub fn draw_chalk(from: Point, to: Point) -> Point {
  claim if @has_ended { @chalk == old @chalk }

  if @is_players_turn { @chalk.draw(from, to) } else { to }
}

pub fn brush_off(sweep: Line) {
  claim if @has_ended { @chalk == old @chalk }

  if @is_players_turn { @chalk.brush_off(sweep) }
}

fn refuse(reason: Str) { toasts.show(reason, kind: :warning) }

pub fn pass_year() {
  claim if viewing.viewpoint is :past(_) { identical(@game, old @game) }

  if @can_pass_year { @game.pass_year() }
}

pub fn clear_soil() {
  claim if @has_ended and not old @has_ended {
    @game.year == 10 and (old viewing.viewpoint) is not :past(_)
  }

  if @is_last_turn and not viewing.is_looking_back {
    @has_ended = true
    viewing.reset()
  }
}
