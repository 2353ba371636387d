// The panel beside the garden, with the date, the goals and the controls.
import icons { Icon }
import ./play
import ./rules/calendar { season_of, weeks_in_year, years_in_game }
import ./rules/verdict { canes_at_home, escapes, patience }

pub view Date() {
  live year = play.week.floor_div(weeks_in_year) + 1

  <section class="date">
    <h2>
      if @year < 1 {
        "Before you moved in"
      } else if @year > years_in_game {
        "Ten years on"
      } else {
        "Year {@year}, {season_of(play.week)}"
      }
    </h2>
    <div class="years" aria-hidden="true">
      for past in 0..years_in_game {
        weeks = (play.week - past * weeks_in_year).clamp(0, weeks_in_year)
        <span style.background-size="{100 * weeks / weeks_in_year}% 100%"></span>
      }
    </div>
  </section>
}

// These follow the picture, so they never give away a year that's still passing.
pub view Tally() {
  live canes = canes_at_home(play.game.grove.network, play.week)
  live escaped = escapes(play.game.grove.network, play.week)

  <dl class="tally">
    <div class.met={@canes >= play.game.garden.canes_wanted}>
      <dt>"Your canes"</dt>
      <dd><b>"{@canes}"</b>" of {play.game.garden.canes_wanted} wanted"</dd>
    </div>
    <div class.missed={@escaped > patience}>
      <dt>"Shoots next door"</dt>
      <dd><b>"{@escaped}"</b>" of {patience} forgiven"</dd>
    </div>
  </dl>
}

pub view NextYear() {
  <button class="primary next" disabled={not play.is_players_turn} on.click={play.pass_year()}>
    "Let a year pass"
    <Icon name={icons.fast_forward}/>
  </button>
}
