// What the player is looking at: the garden, its plan, an earlier spring, or what's under the soil.
import ./address
import ./clock
import ./play
import ./rules/calendar { start_of }
import ./rules/judging { Judged, judge }
import ./rules/plan { Plan }
import ./rules/viewpoint { Viewpoint }

const seconds_to_clear = 3.0

// Everything that's shown is as of `week`, which is in the past while the player looks back.
pub var viewpoint = Viewpoint.garden
pub live is_plan_open = @viewpoint != :garden
pub live is_looking_back = @viewpoint is :past(_)
pub live week = if @viewpoint is :past(year) { start_of(year) } else { clock.week }
pub live plan: Plan? = if @is_plan_open { Plan(play.game, @week) } else { none }

pub live judged: List<Judged> = if @plan is some(shown) { judge(play.chalk, shown) } else { [] }

pub var is_seeing_through = address.first_game.has_ended
pub var clarity = 0.0

tested claim play.is_players_turn or not @is_looking_back
tested claim not (play.has_ended and @is_plan_open)
tested claim play.has_ended or (@clarity == 0.0 and not @is_seeing_through)

// Goes back to the garden, whose soil then begins to clear if the game has ended.
pub fn reset() {
  (@viewpoint, @is_seeing_through, @clarity) = (:garden, play.has_ended, 0.0)
}

pub fn switch_plan() {
  claim identical(play.game, old play.game)
    and play.chalk == old play.chalk
    and play.has_ended == old play.has_ended

  @viewpoint = if @is_plan_open or play.has_ended { :garden } else { :plan }
}

pub fn step(by: Int) {
  claim identical(play.game, old play.game)
    and play.chalk == old play.chalk
    and play.has_ended == old play.has_ended

  if play.is_players_turn { @viewpoint = @viewpoint.stepped(by, play.game.year) }
}

pub fn see_through_soil(is_on: Bool) { @is_seeing_through = is_on and play.has_ended }

pub fn fade_soil(seconds: F64) {
  change = seconds / seconds_to_clear
  @clarity =
    (if @is_seeing_through { @clarity + change } else { @clarity - change }).clamp(0.0, 1.0)
}
