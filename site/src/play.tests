import random
import test_tabs { BrowserTab, css, open_tab }
import ./helpers {
  chalk_a_stroke, choose, give_up_for, leave_save, lily_pond, open_lawn, open_saved, open_with_save,
  press_all, saved_diary, skip_years, use_tool,
}
import ./old_saves
import ./rules/aiming { aim }
import ./rules/chalk { Chalk }
import ./rules/samples { idle_game }
import ./wording { as_meters }

with test_tabs

test "a reload keeps the puzzle and the barrier that was buried in it" {
  set_time_limit(5m)
  tab = open_tab("/")
  use_tool(tab, "Barrier", Point(700, 900), Point(1005, 900))
  tab.reload()
  expect tab.texts(css(".tools small"))[0] == "10.9 m"
  expect tab.address().starts_with("/?garden=pond&seed=")
}

test "a game that's reloaded every year goes just as the rules say, down to its scores" {
  set_time_limit(10m)
  tab = open_tab(open_lawn)
  var rng = random.new(1), played = Game(:lawn, 7), drawn = Chalk()
  while not played.is_over() {
    expect tab.texts(css(".tally b"))[0] == "{Verdict(played, drawn).canes}"
    for tool in ["Barrier", "Spade", "Trowel", "Chalk", "Brush"] {
      from = Point(rng.between(550, 850), rng.between(500, 850))
      var drag = Line(from, Point(from.x + 90, from.y + rng.between(-40, 40)))

      // Chalk finds next to nothing unless it lies along a runner.
      if tool == "Chalk" and played.grove.network.joints.last() is some(newest) {
        drag = Line(newest.stem.point_at(-3, 1), newest.at())
      }

      use_tool(tab, tool, drag.from, drag.to)
      match tool {
        "Barrier" => _ = played.dig_trench(:barrier, aim(played, :barrier, drag).trench())
        "Spade" => _ = played.dig_trench(:cut, drag)
        "Trowel" => played.dig_hole(drag.to)
        "Chalk" => _ = drawn.draw(drag.from, drag.to)
        else => drawn.brush_off(drag)
      }
    }

    expect tab.texts(css(".tools small"))[..3] == [
      as_meters(played.barrier_left()),
      played.cuts_left().with_noun("cut", "cuts"),
      played.holes_left().with_noun("hole", "holes"),
    ]

    tab.click("Let a year pass")
    played.pass_year()
    tab.reload()
  }

  tab.click("Clear the soil")
  outcome = Verdict(played, drawn)
  expect tab.texts(css(".goals small")) == [
    "{outcome.escapes} shoots next door. The neighbors forgive up to 5.",
    "{outcome.canes} canes at home, of 80 wanted.",
    "Your chalk found {outcome.map.found}% and was {outcome.map.right}% right, "
      + "which scores {outcome.map.points()} of 30 wanted.",
  ]
  expect outcome.map.found > 0
}

test "a new tab takes up the last game, but not in place of another puzzle" {
  first = open_tab(open_lawn)
  first.press("n")
  first.close()
  expect open_tab("/?garden=lawn&seed=8").is_visible("Year 1, spring")
  expect open_tab("/?garden=pond").is_visible("Year 1, spring")

  again = open_tab(each("/", "/?garden=lawn&seed=7"))
  expect again.is_visible("Year 2, spring") and again.address() == "/?garden=lawn&seed=7"
}

test "two tabs keep their own games, even of one puzzle, and starting over is kept too" {
  (one, other) = (open_tab(lily_pond), open_tab(lily_pond))
  skip_years(one, 2)
  skip_years(other, 1)
  give_up_for(other, "Start this one over")
  one.reload()
  other.reload()
  expect one.is_visible("Year 3, spring") and other.is_visible("Year 1, spring")
}

test "after Back or Forward, a reload keeps the game that's on the screen" {
  set_time_limit(5m)
  tab = open_tab(lily_pond)
  use_tool(tab, "Barrier", Point(700, 50), Point(900, 50))
  skip_years(tab, 2)
  tab.visit(open_lawn)
  chalk_a_stroke(tab)

  tab.back()
  tab.reload()
  expect tab.is_visible("The Lily Pond") and tab.is_visible("Year 3, spring")
  expect tab.texts(css(".tools small"))[0] == "12.0 m"

  tab.forward()
  tab.reload()
  expect tab.is_visible("The Open Lawn") and saved_diary(tab).chalk.marks.size == 1
}

test "a closed tab's game outlasts play in another puzzle, until it's given up" {
  set_time_limit(5m)
  first = open_tab(lily_pond)
  skip_years(first, 7)
  first.close()
  second = open_tab(open_lawn)
  chalk_a_stroke(second)
  second.close()

  third = open_tab("/")
  expect third.address() == open_lawn and saved_diary(third).chalk.marks.size == 1
  third.visit(lily_pond)
  expect third.is_visible("Year 8, spring")

  give_up_for(third, each("Start this one over", "New game: The Rockery"))
  third.visit(open_lawn)
  expect saved_diary(third).chalk.marks.size == 1
  third.visit(lily_pond)
  expect third.is_visible("Year 1, spring") and open_tab(lily_pond).is_visible("Year 1, spring")
}

test "Back to an older page of the same puzzle shows the tab's later game, and isn't a move" {
  set_time_limit(5m)
  tab = open_tab(lily_pond)
  use_tool(tab, "Barrier", Point(700, 50), Point(900, 50))
  tab.visit("/")
  use_tool(tab, "Barrier", Point(700, 900), Point(1005, 900))
  chalk_a_stroke(open_tab(open_lawn))

  tab.back()
  expect tab.texts(css(".tools small"))[0] == "8.9 m" and open_tab("/").address() == open_lawn
  tab.reload()
  expect tab.texts(css(".tools small"))[0] == "8.9 m"
}

test "a reload keeps the screen's game after a Back that doesn't leave the page" {
  set_time_limit(5m)
  tab = open_tab(lily_pond)
  use_tool(tab, "Barrier", Point(700, 50), Point(900, 50))
  tab.visit("{lily_pond}#panel")
  give_up_for(tab, "New game: The Rockery")
  tab.back()
  tab.reload()
  expect tab.is_visible("The Rockery")
}

test "the six puzzles last played are kept, with an older save among them, and looking costs none" {
  set_time_limit(5m)
  tab = leave_save(old_saves.idle(7))
  for seed in 2..=12 {
    tab.visit("/?garden=twins&seed={seed}")
    if seed <= 6 { chalk_a_stroke(tab) }
  }

  expect open_tab(lily_pond).is_visible("Year 8, spring")
  chalk_a_stroke(tab)
  expect open_tab(lily_pond).is_visible("Year 1, spring")
  for seed in [2, 3, 4, 5, 6, 12] {
    expect saved_diary(open_tab("/?garden=twins&seed={seed}")).chalk.marks.size == 1
  }

  expect tab.stored_keys(:local).count(key => key.starts_with("aside/")) == 5
}

test "an ending is kept when the next garden begins" {
  tab = open_saved(idle_game(10))
  tab.click("Clear the soil")
  tab.click("Next garden")
  expect open_tab(lily_pond).is_visible("Replay")
}

test "giving up a game doesn't lose another tab's later one" {
  one = open_saved(idle_game(2))
  other = open_tab(lily_pond)
  other.press("n")
  other.close()
  give_up_for(one, "New game: The Rockery")
  expect open_tab(lily_pond).is_visible("Year 4, spring")
}

test "a game that can't be saved says so, and costs no other puzzle its game" {
  tab = open_saved(idle_game(10))
  chalk_a_stroke(open_tab(open_lawn))
  tab.set_storage_full(true)
  tab.click("Clear the soil")
  expect tab.has_text(css(".toasts"), "no room to save this game")

  tab.set_storage_full(false)
  expect saved_diary(open_tab(open_lawn)).chalk.marks.size == 1
  expect open_tab(lily_pond).is_visible("Year 1, spring")
}

// A game that has only been chalked is known by its address and its chalk.
data Seen { address: Text, chalk: Text }

fn seen_in(tab: BrowserTab) -> Seen {
  tab.press("p")
  marks = tab.attribute(css(".plan .chalk"), "d") else ""
  tab.press("p")
  Seen { address: tab.address(), chalk: marks }
}

// A tab, how far it can go each way in its history, and its own copy of each game.
data Player { tab: BrowserTab, behind: Int = 0, ahead: Int = 0, copies: Map<Text, Text> = Map() }

fn any_puzzle(edit rng: random.Rng) -> Text {
  "/?garden={["pond", "twins"][rng.below(2)]}&seed={rng.below(4)}"
}

// `played` has each puzzle's latest game, with the last that was played at the end.
fn take_a_step(edit player: Player, edit played: List<Seen>, edit rng: random.Rng) {
  (tab, before) = (player.tab, seen_in(player.tab))
  var is_move = false
  match rng.below(12) {
    0..=3 => {
      tab.focus(css("canvas"))
      arrow = ["left", "right", "up", "down"][rng.below(4)]
      press_all(tab, "4 up enter {arrow} {arrow} enter")
      is_move = true
    }
    4 if before.chalk != "" => {
      give_up_for(tab, ["Start this one over", "New game: Two Groves"][rng.below(2)])
      if played.has(before) { played.retain(it => it != before) }
      _ = player.copies.swap_remove(before.address)
      is_move = true
    }
    5 | 6 if player.behind > 0 => {
      tab.back()
      (player.behind, player.ahead) = (player.behind - 1, player.ahead + 1)
    }
    7 if player.ahead > 0 => {
      tab.forward()
      (player.behind, player.ahead) = (player.behind + 1, player.ahead - 1)
    }
    8 => {
      tab.close()
      player = Player { tab: open_tab(any_puzzle(edit rng)) }
    }
    else => {
      address = any_puzzle(edit rng)
      if address == before.address { return }
      tab.visit(address)
      (player.behind, player.ahead) = (player.behind + 1, 0)
    }
  }

  now = seen_in(player.tab)
  if is_move {
    played.retain(it => it.address != now.address)
    played.push(now)
  } else if player.copies.size <= 5 and player.copies.get(now.address) is some(own) {
    expect now.chalk == own
  }

  if now.chalk == "" {
    _ = player.copies.swap_remove(now.address)
  } else {
    player.copies[now.address] = now.chalk
  }

  if rng.chance(0.4) {
    player.tab.reload()
    expect seen_in(player.tab) == now
  }
}

fn play_in_two_tabs(seed: u32, take first: BrowserTab) {
  var rng = random.new(seed), played = List<Seen>()
  var players = [Player { tab: first }, Player { tab: open_tab(lily_pond) }]
  for _ in 0..40 {
    take_a_step(edit players[rng.below(2)], edit played, edit rng)
  }

  for kept in played[max(played.size - 5, 0)..] {
    tab = open_tab(kept.address)
    expect seen_in(tab) == kept
    tab.close()
  }
}

test "whatever two tabs do, a reload keeps the screen's game, and five puzzles keep theirs" {
  set_time_limit(10m)
  play_in_two_tabs(u32(each(0..3)), open_tab(lily_pond))
}

test "the same holds in Chromium, where Back can bring a page back without loading it" {
  set_time_limit(10m)
  tab = open_tab(lily_pond)
  expect tab.bounding_box(css("canvas")).width > 0.0
  play_in_two_tabs(12, tab)
}

test "a saved game that's damaged, or that breaks the rules, gives a new one" {
  (save, heading) = each<(Str, Str)>(
    (old_saves.with_hole, "Year 4, spring"),
    (old_saves.with_hole_next_door, "Year 1, spring"),
    (old_saves.damaged, "Year 1, spring"),
  )

  expect open_with_save(save).is_visible(heading)
}

// These figures are from the program that let a trench go through an obstacle. With a barrier that
// stopped at the pond, there would be 98 canes at home.
test "an old saved game keeps its barrier through the pond, and goes on being saved with it" {
  tab = open_with_save(old_saves.with_barrier_through_pond)
  expect tab.texts(css("h2, .tally b")) == ["Year 9, spring", "96", "37"]
  expect tab.texts(css(".tools small"))[0] == "8.0 m"

  skip_years(tab, 1)
  dig = `{"kind":"barrier","line":{"from":{"x":240,"y":100},"to":{"x":240,"y":700}},"week":0}`
  expect tab.is_visible("Year 10, spring") and (tab.stored(:tab, "game") else "").contains(dig)
}

test "the game goes on when it can't be saved" {
  tab = open_tab("/")
  tab.set_storage_full(true)
  tab.press("n")
  expect tab.is_disabled("Let a year pass") and tab.screen().contains("save")
}

test "the last turn allows no digging and no year, and is still a game in progress" {
  tab = open_saved(idle_game(9))
  tab.press("n")
  expect tab.is_disabled("Let a year pass") and not tab.is_visible("Clear the soil")
  tab.reload()
  (shown, saved) = (tab.screen(), tab.stored(:tab, "game"))
  expect tab.is_visible("Ten years on") and tab.is_enabled("Clear the soil")
  expect not tab.is_visible("Let a year pass") and tab.count(css(".goals")) == 0
  expect tab.has_text(css(".hint"), "Finish your chalk map")

  press_all(tab, each("tab 3 up enter", "tab {each(1, 2)} up enter shift+right enter"))
  expect tab.has_text(css(".toasts"), "The ten years are up.")
  tab.press("n")
  choose(tab, "Start this one over")
  tab.click("Keep playing")
  tab.reload()
  expect tab.screen() == shown and tab.stored(:tab, "game") == saved
}

test "chalk and brush work in the last turn, and never once the soil is cleared" {
  tab = open_saved(idle_game(10))

  // N doesn't even give up the stroke.
  press_all(tab, "tab 4 up enter n shift+right shift+right enter")
  expect saved_diary(tab).chalk.marks.size == 7
  press_all(tab, "5 enter enter")
  final = saved_diary(tab).chalk
  expect final.marks.size == 4

  tab.click("Clear the soil")
  if each(false, true) { tab.reload() }
  goals = tab.texts(css(".goals li"))
  expect goals.size == 3
  tab.focus(css("canvas"))
  press_all(tab, "{each(4, 5)} up enter shift+left shift+left enter")
  expect saved_diary(tab).chalk == final and tab.texts(css(".goals li")) == goals
  expect open_tab("/").texts(css(".goals li")) == goals
}

test "a stroke that's still held when the soil is cleared lays no more chalk" {
  set_time_limit(5m)
  tab = open_saved(idle_game(10))
  tab.press("4")
  tab.finger_down(css("canvas"), 500.0, 400.0)
  tab.finger_move(css("canvas"), 550.0, 400.0)
  final = saved_diary(tab).chalk
  tab.press_in("Clear the soil", "enter")
  tab.finger_move(css("canvas"), 650.0, 400.0)
  tab.finger_up()
  expect not final.marks.is_empty() and saved_diary(tab).chalk == final
}

test "tracing every stem in the last turn scores 100" {
  played = idle_game(10)
  var drawn = Chalk()
  for joint in played.grove.network.joints { drawn.draw(joint.stem.from, joint.at()) }
  tab = open_saved(played, drawn)
  tab.click("Clear the soil")
  tab.reload()
  expect tab.texts(css(".goals small")) == [
    "73 shoots next door. The neighbors forgive up to 5.",
    "121 canes at home, of 80 wanted.",
    "Your chalk found 100% and was 100% right, which scores 100 of 30 wanted.",
  ]
}

test "an older save opens at its ending if it had finished, and otherwise gets its last turn" {
  (years, had_finished) = each((9, false), (10, true))
  tab = open_with_save(old_saves.idle(years))
  skip_years(tab, 1)
  expect tab.is_visible("Ten years on") and tab.is_visible("Replay") == had_finished
  expect tab.is_visible("Clear the soil") != had_finished
}

test "an ending that can't be saved doesn't leave the last turn to be taken up again" {
  tab = open_saved(idle_game(10))
  tab.set_storage_full(true)
  tab.click("Clear the soil")
  expect tab.is_visible("Replay")
  tab.reload()
  expect tab.is_visible("Year 1, spring")
}
