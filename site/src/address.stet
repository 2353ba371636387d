// The page's address names its puzzle. One such as /?garden=lawn&seed=7 always gives the same one.
import router
import ./rules/diary { Playthrough }
import ./rules/game { Game }
import ./rules/gardens { Garden }
import ./saves

// The game that the page opened with.
pub var first_game = game_asked_for()

// A saved game is only taken up if it fits the address.
fn game_asked_for() -> Playthrough {
  garden = Garden.from_name(router.query("garden") else "")
  seed = u32.of((router.query("seed") else "").to_int() else -1)
  for saved in saves.find(garden, seed) {
    return saved.play_back() catch _ { continue }
  }

  Playthrough { game: Game(garden else :pond, seed else saves.unused_seed(garden else :pond)) }
}

pub fn show(garden: Garden, seed: u32) { router.replace("?garden={garden.name}&seed={seed}") }
