// Where games are saved. Each tab has its own copies, and the browser has those that were last
// played in any tab. Both keep their latest game in a slot, and set it aside when another puzzle's
// comes.
import json
import page { StorageArea }
import storage
import widgets/toasts
import ./rules/diary { Diary, Puzzle }
import ./rules/gardens { Garden }

// With all their chalk down, this many games and the latest fill a quarter of a browser's storage.
const most_set_aside = 5

// A game that's set aside has a key such as "aside/000000012/pond/1", so the oldest sorts first.
const aside = "aside/"

const tab_key = "game"
const browser_key = "last-played"

live in_this_tab = storage.slot<Diary?>(tab_key, none, area: :tab)
live last_played = storage.slot<Diary?>(browser_key, none)

// These are read from storage each time, since a slot's value may be one that it failed to save.
table Shelf | area: StorageArea | latest: Str {
  tab       | :tab              | tab_key
  browser   | :local            | browser_key
}

fn ending_of(puzzle: Puzzle) -> Text { "/{puzzle.garden.name}/{puzzle.seed}" }

fn Shelf.set_aside(self) -> List<Text> { Storage.keys(@area).filter(key => key.starts_with(aside)) }

fn Shelf.set_aside_of(self, puzzle: Puzzle) -> List<Text> {
  @set_aside().filter(key => key.ends_with(ending_of(puzzle)))
}

fn Shelf.diary_at(self, key: Str) -> Diary? { json.try_decode<Diary>(try Storage.get(@area, key)) }

fn Shelf.is_latest(self, puzzle: Puzzle) -> Bool {
  // This only saves work, since it's asked at each mark of chalk and a full diary is slow to read.
  start = json.encode(puzzle).replace("}", ",")
  if Storage.get(@area, @latest) is some(text) and text.starts_with(start) { return true }

  @diary_at(@latest)?.puzzle() == puzzle
}

// The keys that have a game of this puzzle, with the newest first.
fn Shelf.keys_of(self, puzzle: Puzzle) -> List<Text> {
  var keys = @set_aside_of(puzzle)
  if @is_latest(puzzle) { keys.push(@latest) }
  keys.reversed()
}

fn Shelf.game_of(self, puzzle: Puzzle) -> Diary? { @diary_at(try @keys_of(puzzle).first()) }

fn Shelf.remove(self, keys: [Text]) {
  for key in keys { _ = Storage.set(@area, key, none) }
}

// Sets the latest game aside if it's another puzzle's. Returns false if there's no room for that.
fn Shelf.make_way_for(self, puzzle: Puzzle) -> Bool {
  if @is_latest(puzzle) { return true }
  earlier = @diary_at(@latest) else return true
  outdated = @set_aside_of(earlier.puzzle())
  if not earlier.is_untouched() {
    turn = @set_aside().filter_map(key => key[aside.size..].cut('/').0.to_int()).max() else 0
    key = "{aside}{(turn + 1).zero_pad(9)}{ending_of(earlier.puzzle())}"
    if not Storage.set(@area, key, json.encode(earlier)) { return false }
  }

  @remove(outdated)
  true
}

fn Shelf.tidy_after(self, diary: Diary, is_saved: Bool) {
  if is_saved {
    @remove(@set_aside_of(diary.puzzle()))
    keys = @set_aside()
    @remove(keys[..max(keys.size - most_set_aside, 0)])
  } else if diary.has_ended() {
    // An older save would give back the chalk to a player who has seen the runners.
    @remove(@keys_of(diary.puzzle()))
  }
}

// The game on the screen comes first here, so it's saved even if that costs this tab an older one.
pub fn keep_in_tab(diary: Diary) {
  _ = Shelf.tab.make_way_for(diary.puzzle())
  @in_this_tab.set(copy diary)
  Shelf.tab.tidy_after(diary, not @in_this_tab.has_failed)
}

var had_room = true

pub fn keep_as_last_played(diary: Diary) {
  has_room = Shelf.browser.make_way_for(diary.puzzle())
  if has_room {
    @last_played.set(copy diary)
  } else if @had_room {
    toasts.show("There's no room to save this game for when the tab is closed.", kind: :warning)
  }

  @had_room = has_room
  Shelf.browser.tidy_after(diary, has_room and not @last_played.has_failed)
}

// If another tab has played on from here, that isn't the game that the player gave up.
pub fn give_up(diary: Diary) {
  puzzle = diary.puzzle()
  Shelf.tab.remove(Shelf.tab.keys_of(puzzle))
  saved = Shelf.browser.game_of(puzzle) else return
  if saved.tells_same_as(diary) { Shelf.browser.remove(Shelf.browser.keys_of(puzzle)) }
}

// The games that fit an address, with this tab's first. Only a whole puzzle finds one set aside.
pub fn find(garden: Garden?, seed: u32?) -> List<Diary> {
  if garden is some(named) and seed is some(number) {
    return Shelf.all.filter_map(shelf => shelf.game_of(Puzzle { garden: named, seed: number }))
  }

  Shelf.all
    .filter_map(shelf => shelf.diary_at(shelf.latest))
    .filter(it => (garden else it.garden) == it.garden and (seed else it.seed) == it.seed)
}

// A new game mustn't take the place of one that's saved.
pub fn unused_seed(garden: Garden) -> u32 {
  loop {
    seed = u32(Random.below(100_000))
    if find(garden, seed).is_empty() { return seed }
  }
}

// This is none if the last save failed, since the copy would be older than what's on the screen.
pub fn copy_in_tab(puzzle: Puzzle) -> Diary? {
  if @in_this_tab.has_failed { none } else { Shelf.tab.game_of(puzzle) }
}
