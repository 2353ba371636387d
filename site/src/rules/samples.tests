// Games and lines for any test to start from.
import random
import ./game { Game }
import ./gardens { Garden }
import ./geometry { Line, Point }

// A game after this many years with nothing done. The page calls the first of them "Year 1".
pub fn idle_game(years_passed: Int, garden: Garden = :pond, seed: u32 = 1) -> Game {
  var game = Game(garden, seed)
  idle_for(edit game, years_passed)
  game
}

pub fn idle_for(edit game: Game, years: Int) {
  for _ in 0..years { game.pass_year() }
}

pub fn idle_to_the_end(edit game: Game) {
  while not game.is_over() { game.pass_year() }
}

pub fn line_near(at: Point, edit rng: random.Rng) -> Line {
  from = Point(at.x + rng.between(-70, 70), at.y + rng.between(-70, 70))
  Line(from, Point(from.x + rng.between(-90, 90), from.y + rng.between(-90, 90)))
}
