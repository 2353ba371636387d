// Keeps up to date the two things that a reload goes by: the saved game and the address.
import router
import ./address
import ./play
import ./saves

// Merely opening a page, or coming back to it, mustn't replace the game that was last played. So
// that's saved only to the tab.
task save {
  loop {
    saves.keep_in_tab(play.diary)
    await race(() => await Window.wait_for(["pageshow"]), () => await save_each_move())
    catch_up()
  }
}

// A new game counts as a move, and anything that leaves the diary as it was doesn't.
fn save_each_move() {
  loop {
    saved = play.diary
    await until play.diary != saved
    saves.keep_in_tab(play.diary)
    saves.keep_as_last_played(play.diary)
  }
}

// Back or Forward may show this page just as it was left, though the tab has since played others,
// or has played on in this puzzle.
fn catch_up() {
  if saves.copy_in_tab(play.diary.puzzle()) is some(saved) and saved != play.diary {
    play.take_up(saved) catch _ { return }
  }
}

// Back can change the address without leaving the page.
task show_address {
  restart on play.game.garden, play.game.seed, router.url

  address.show(play.game.garden, play.game.seed)
}
