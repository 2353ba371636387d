// The game that's being played on the page.
import router
import ./rules/game { Game }
import ./rules/gardens { Garden }

pub var game = first_game()

// An address such as /?garden=lawn&seed=7 always gives the same puzzle.
fn first_game() -> Game {
  garden = Garden.from_name(router.query("garden") else "") else Garden.pond
  seed = u32.of((router.query("seed") else "").to_int() else -1) else new_seed()
  Game(garden, seed)
}

fn new_seed() -> u32 { u32(Random.below(100_000)) }
