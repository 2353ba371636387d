// Two tabs play at random, against a model of which games should be kept.
import random
import test_tabs { BrowserTab, css, open_tab }
import ./helpers { give_up_for, lily_pond, press_all }

with test_tabs

// A game that has only been chalked is known by its address and its chalk.
data Seen { address: Text, chalk: Text }

fn seen_in(tab: BrowserTab) -> Seen {
  tab.press("p")
  marks = tab.attribute(css(".plan .chalk"), "d") else ""
  tab.press("p")
  Seen { address: tab.address(), chalk: marks }
}

// A tab, how far it can go each way in its history, and its own copy of each game.
data Player { tab: BrowserTab, behind: Int = 0, ahead: Int = 0, copies: Map<Text, Text> = Map() }

fn any_puzzle(edit rng: random.Rng) -> Text {
  "/?garden={["pond", "twins"][rng.below(2)]}&seed={rng.below(4)}"
}

// `played` has each puzzle's latest game, with the last that was played at the end.
fn take_a_step(edit player: Player, edit played: List<Seen>, edit rng: random.Rng) {
  (tab, before) = (player.tab, seen_in(player.tab))
  var is_move = false
  match rng.below(12) {
    0..=3 => {
      tab.focus(css("canvas"))
      arrow = ["left", "right", "up", "down"][rng.below(4)]
      press_all(tab, "4 up enter {arrow} {arrow} enter")
      is_move = true
    }
    4 if before.chalk != "" => {
      give_up_for(tab, ["Start this one over", "New game: Two Groves"][rng.below(2)])
      if played.has(before) { played.retain(it => it != before) }
      _ = player.copies.swap_remove(before.address)
      is_move = true
    }
    5 | 6 if player.behind > 0 => {
      tab.back()
      (player.behind, player.ahead) = (player.behind - 1, player.ahead + 1)
    }
    7 if player.ahead > 0 => {
      tab.forward()
      (player.behind, player.ahead) = (player.behind + 1, player.ahead - 1)
    }
    8 => {
      tab.close()
      player = Player { tab: open_tab(any_puzzle(edit rng)) }
    }
    else => {
      address = any_puzzle(edit rng)
      if address == before.address { return }
      tab.visit(address)
      (player.behind, player.ahead) = (player.behind + 1, 0)
    }
  }

  now = seen_in(player.tab)
  if is_move {
    played.retain(it => it.address != now.address)
    played.push(now)
  } else if player.copies.size <= 5 and player.copies.get(now.address) is some(own) {
    expect now.chalk == own
  }

  if now.chalk == "" {
    _ = player.copies.swap_remove(now.address)
  } else {
    player.copies[now.address] = now.chalk
  }

  if rng.chance(0.4) {
    player.tab.reload()
    expect seen_in(player.tab) == now
  }
}

fn play_in_two_tabs(seed: u32, take first: BrowserTab) {
  var rng = random.new(seed), played = List<Seen>()
  var players = [Player { tab: first }, Player { tab: open_tab(lily_pond) }]
  for _ in 0..40 {
    take_a_step(edit players[rng.below(2)], edit played, edit rng)
  }

  for kept in played[max(played.size - 5, 0)..] {
    tab = open_tab(kept.address)
    expect seen_in(tab) == kept
    tab.close()
  }
}

test "whatever two tabs do, a reload keeps the screen's game, and five puzzles keep theirs" {
  set_time_limit(10m)
  play_in_two_tabs(u32(each(0..3)), open_tab(lily_pond))
}

test "the same holds in Chromium, where Back can bring a page back without loading it" {
  set_time_limit(10m)
  tab = open_tab(lily_pond)
  expect tab.bounding_box(css("canvas")).width > 0.0
  play_in_two_tabs(12, tab)
}
