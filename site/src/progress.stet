// The parts of the panel that follow the years: the date, the tallies, the letters and the button
// that moves the game on.
import icons { Icon }
import ./letters { letters_in, name_of }
import ./play
import ./rules/calendar { season_of, start_of, weeks_in_year, years_in_game }
import ./rules/verdict { canes_at_home, escapes, patience }
import ./viewing

pub view Date() {
  live year = viewing.week.floor_div(weeks_in_year) + 1

  <section class="date">
    <h2>
      if @year < 1 {
        "Before you moved in"
      } else if @year > years_in_game {
        "Ten years on"
      } else {
        "Year {@year}, {season_of(viewing.week)}"
      }
    </h2>
    <p role="status">
      if viewing.is_looking_back { <b>"This is the past"</b> }
    </p>
    <div class="years" aria-hidden="true">
      for past in 0..years_in_game {
        weeks = (viewing.week - past * weeks_in_year).clamp(0, weeks_in_year)
        <span style.background-size="{100 * weeks / weeks_in_year}% 100%"></span>
      }
    </div>
  </section>
}

// These follow the picture, so they never give away a year that's still passing.
pub view Tally() {
  live canes = canes_at_home(play.game.grove.network, viewing.week)
  live escaped = escapes(play.game.grove.network, viewing.week)

  <dl class="tally">
    <div class.met={@canes >= play.game.garden.canes_wanted}>
      <dt>"Your canes"</dt>
      <dd><b>"{@canes}"</b>" of {play.game.garden.canes_wanted} wanted"</dd>
    </div>
    <div class.missed={@escaped > patience}>
      <dt>"Shoots next door"</dt>
      <dd><b>"{@escaped}"</b>" (the limit is {patience})"</dd>
    </div>
  </dl>
}

pub view Mail() {
  live spring = start_of(viewing.week.floor_div(weeks_in_year))
  live delivered = letters_in(play.game.grove.network, @spring)

  <section class="mail" aria-label="From the neighbors" aria-live="polite">
    if @spring == 0 {
      <p>
        "The last owners planted running bamboo. Each summer its runners creep about 1.3 m "
        "underground, and each spring a few pink shoots show where they've been."
      </p>
      <p>"Grow a fine grove in ten years, and keep it on your side of the fence."</p>
    } else if @delivered.is_empty() {
      <p>"Not a word from the neighbors, so far."</p>
    }
    for letter in @delivered {
      <blockquote class.complaint={letter.is_complaint}>
        <p>{letter.text}</p>
        <cite>{name_of(letter.from)}</cite>
      </blockquote>
    }
  </section>
}

pub view NextYear() {
  // These are two buttons, so a key that's been passing the years can't go on to end the game.
  if play.is_last_turn {
    <button class="primary next" disabled={viewing.is_looking_back} on.click={play.clear_soil()}>
      "Clear the soil"
      <Icon name={icons.eye}/>
    </button>
  } else {
    <button class="primary next" disabled={not play.can_pass_year} on.click={play.pass_year()}>
      "Let a year pass"
      <Icon name={icons.fast_forward}/>
    </button>
  }
}
