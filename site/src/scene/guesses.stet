// The player's chalk marks, on the grass and then beside the truth.
import shading { Rgb, srgb }
import ../rules/chalk { Chalk, Guess }
import ./dabs { Dab, stroke }
import ./framing { in_meters }
import ./leaves { quirk }

const chalk_white = srgb(0xffffff)
const good_green = srgb(0x2e7030)
const bad_red = srgb(0xf0506a)

pub fn on_grass(chalk: Chalk) -> List<Dab> {
  chalk.marks.map(mark => {
    radius = 0.028 + quirk(mark.to.x + mark.to.y, 0) * 0.006
    stroke(in_meters(mark.from), in_meters(mark.to), radius, chalk_white).flat(0.85)
  })
}

// A good guess is a band that's wide enough to show on both sides of its runner.
pub fn good(guesses: [Guess]) -> List<Dab> {
  guesses.filter(guess => guess.is_good).map(guess => band(guess, 0.1, good_green))
}

pub fn bad(guesses: [Guess]) -> List<Dab> {
  guesses.filter(guess => not guess.is_good).map(guess => band(guess, 0.03, bad_red))
}

fn band(guess: Guess, radius: F32, color: Rgb) -> Dab {
  stroke(in_meters(guess.mark.from), in_meters(guess.mark.to), radius, color).flat()
}
