// Which games are saved. Each tab has its own copies, and the browser has those that were last
// played in any tab.
import widgets/toasts
import ./rules/diary { Diary, Puzzle }
import ./rules/gardens { Garden }
import ./shelf { Shelf }

// The game on the screen comes first here, so it's saved even if that costs this tab an older one.
pub fn keep_in_tab(diary: Diary) {
  _ = Shelf.tab.make_way_for(diary.puzzle())
  if not Shelf.tab.put(diary) { drop_if_ended(:tab, diary) }
}

// The player is told once, and not at each move.
var had_room = true

pub fn keep_as_last_played(diary: Diary) {
  has_room = Shelf.browser.make_way_for(diary.puzzle())
  if @had_room and not has_room {
    toasts.show("There's no room to save this game for when the tab is closed.", kind: :warning)
  }

  @had_room = has_room
  if not (has_room and Shelf.browser.put(diary)) { drop_if_ended(:browser, diary) }
}

// If an ending can't be saved, an older save would give back the chalk to a player who has seen the
// runners.
fn drop_if_ended(kept_in: Shelf, unsaved: Diary) {
  if unsaved.has_ended() { kept_in.drop(unsaved.puzzle()) }
}

// If another tab has played on from here, that isn't the game that the player gave up.
pub fn give_up(diary: Diary) {
  puzzle = diary.puzzle()
  Shelf.tab.drop(puzzle)
  if Shelf.browser.game_of(puzzle) is some(saved) and saved.tells_same_as(diary) {
    Shelf.browser.drop(puzzle)
  }
}

// The games that fit an address, with this tab's first.
pub fn find(garden: Garden?, seed: u32?) -> List<Diary> {
  Shelf.all.filter_map(it => it.find(garden, seed))
}

// A new game mustn't take the place of one that's saved.
pub fn unused_seed(garden: Garden) -> u32 {
  loop {
    seed = u32(Random.below(100_000))
    if find(garden, seed).is_empty() { return seed }
  }
}

// This is none if the last save failed, since the copy would be older than what's on the screen.
pub fn copy_in_tab(puzzle: Puzzle) -> Diary? {
  if Shelf.tab.has_failed() { none } else { Shelf.tab.game_of(puzzle) }
}
