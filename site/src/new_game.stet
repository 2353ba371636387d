// Starting another game, which asks first if that would lose one in progress.
import widgets/dialog
import ./play
import ./rules/gardens { Garden }
import ./saves

pub fn move_to(garden: Garden) { offer(garden, saves.unused_seed(garden)) }

pub fn start_over() { offer(play.game.garden, play.game.seed) }

// A game isn't finished until the player has been shown how it ends.
fn is_in_progress() -> Bool { not (play.has_ended or play.diary.is_untouched()) }

pub live is_asking = offer.running

action offer(garden: Garden, seed: u32) {
  skip if running

  if is_in_progress() {
    agrees = await dialog.confirm(
      "Give up this game?",
      detail: "It will be lost, and you'll start again from year 1 in {garden.title}.",
      accept: "Give it up",
      decline: "Keep playing",
      is_destructive: true,
    )

    if not agrees { return }
    saves.give_up(play.diary)
  }

  play.start(garden, seed)
}
