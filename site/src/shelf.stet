// The games that one area of storage keeps: the latest, and those set aside when another puzzle's
// came.
import json
import page { StorageArea }
import storage
import ./rules/diary { Diary, Puzzle }
import ./rules/gardens { Garden }

// With all their chalk down, this many games and the latest fill a quarter of a browser's storage.
const most_set_aside = 5

// A game that's set aside has a key such as "aside/000000012/pond/1", so the oldest sorts first.
const key_prefix = "aside/"

fn key_suffix(puzzle: Puzzle) -> Text { "/{puzzle.garden.name}/{puzzle.seed}" }

const tab_key = "game"
const browser_key = "last-played"

pub table Shelf | area: StorageArea | latest_key: Str {
  tab           | :tab              | tab_key
  browser       | :local            | browser_key
}

// A shelf writes its latest game by a slot, which tells the player if that fails. It reads storage
// itself, since a slot's value may be one that it failed to save.
live tab_slot = storage.slot<Diary?>(tab_key, none, area: :tab)
live browser_slot = storage.slot<Diary?>(browser_key, none)

// Each mark of chalk asks whose the latest game is, and a full diary is slow to read. So each
// shelf remembers the answer, with the text that it's true of.
data Known { text: Text?, puzzle: Puzzle? }

var known = [
  Shelf.tab.known_to_hold(@tab_slot.value?.puzzle()),
  Shelf.browser.known_to_hold(@browser_slot.value?.puzzle()),
]

fn Shelf.known_to_hold(self, puzzle: Puzzle?) -> Known {
  Known { text: Storage.get(@area, @latest_key), puzzle }
}

// The game that fits an address. Only a whole puzzle finds one that's set aside.
pub fn Shelf.find(self, garden: Garden?, seed: u32?) -> Diary? {
  if garden is some(named) and seed is some(number) {
    return @game_of(Puzzle { garden: named, seed: number })
  }

  it = try @latest()
  if (garden else it.garden) == it.garden and (seed else it.seed) == it.seed { it } else { none }
}

pub fn Shelf.game_of(self, puzzle: Puzzle) -> Diary? { @diary_at(try @keys_of(puzzle).last()) }

// Sets the latest game aside if it's another puzzle's. Returns false if there's no room for that.
pub fn Shelf.make_way_for(self, puzzle: Puzzle) -> Bool {
  if @is_latest(puzzle) { return true }
  earlier = @latest() else return true
  outdated = @set_aside_of(earlier.puzzle())
  if not earlier.is_untouched() {
    turn = @set_aside().filter_map(key => key[key_prefix.size..].cut('/').0.to_int()).max() else 0
    key = "{key_prefix}{(turn + 1).zero_pad(9)}{key_suffix(earlier.puzzle())}"
    if not Storage.set(@area, key, json.encode(earlier)) { return false }
  }

  @remove(outdated)
  true
}

// Writes over the latest game, and then drops what that makes spare. Returns false if it fails.
pub fn Shelf.put(self, diary: Diary) -> Bool {
  match self {
    :tab => shelf.tab_slot.set(copy diary)
    :browser => shelf.browser_slot.set(copy diary)
  }

  if @has_failed() { return false }
  shelf.known[Int(self)] = @known_to_hold(diary.puzzle())
  @remove(@set_aside_of(diary.puzzle()))
  keys = @set_aside()
  @remove(keys[..max(keys.size - most_set_aside, 0)])
  true
}

// Whether the last `put` failed.
pub fn Shelf.has_failed(self) -> Bool {
  match self {
    :tab => shelf.tab_slot.has_failed
    :browser => shelf.browser_slot.has_failed
  }
}

pub fn Shelf.drop(self, puzzle: Puzzle) { @remove(@keys_of(puzzle)) }

fn Shelf.diary_at(self, key: Str) -> Diary? { json.try_decode<Diary>(try Storage.get(@area, key)) }

fn Shelf.latest(self) -> Diary? { @diary_at(@latest_key) }

fn Shelf.is_latest(self, puzzle: Puzzle) -> Bool {
  last = shelf.known[Int(self)]
  if Storage.get(@area, @latest_key) == last.text { return last.puzzle == puzzle }
  @latest()?.puzzle() == puzzle
}

fn Shelf.set_aside(self) -> List<Text> {
  Storage.keys(@area).filter(key => key.starts_with(key_prefix))
}

fn Shelf.set_aside_of(self, puzzle: Puzzle) -> List<Text> {
  @set_aside().filter(key => key.ends_with(key_suffix(puzzle)))
}

// The keys that have a game of this puzzle, with the newest last.
fn Shelf.keys_of(self, puzzle: Puzzle) -> List<Text> {
  var keys = @set_aside_of(puzzle)
  if @is_latest(puzzle) { keys.push(@latest_key) }
  keys
}

fn Shelf.remove(self, keys: [Text]) {
  for key in keys { _ = Storage.set(@area, key, none) }
}
