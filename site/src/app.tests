import test_tabs { css, open_tab, wait }
import ./helpers {
  brightness, choose, color, is_blue, is_brown, is_gray, is_green, is_pale, is_red, look,
  open_garden, pass_years, use_tool,
}
import ./rules/game { Game }
import ./rules/gardens { neighbor_at }
import ./rules/geometry { Point }
import ./rules/samples { idle_game }

with test_tabs

test "the lawn lies between the neighbors' gardens and the house" {
  set_time_limit(10m)
  tab = open_garden()
  look(tab)
  expect is_green(color(tab, Point(950, 850)))
  expect is_brown(color(tab, Point(-40, 500)))
  expect is_pale(color(tab, Point(1450, 920)))
  expect is_red(color(tab, Point(650, 1035)))

  (blossom, maple) = (color(tab, Point(-150, -200)), color(tab, Point(1455, 290)))
  expect blossom.r > blossom.b > blossom.g and is_red(maple)
}

test "the obstacles and the fence stand where the rules have them, and cast shadows" {
  set_time_limit(10m)
  tab = open_garden()
  look(tab)
  expect is_blue(color(tab, Point(240, 400))) and is_green(color(tab, Point(240, 630)))
  expect is_blue(color(tab, Point(1010, 250))) and is_green(color(tab, Point(985, 250)))
  expect is_gray(color(tab, Point(620, 130)))
  expect is_pale(color(tab, Point(560, 850)))
  post = color(tab, Point(900, 0))
  expect post.r > post.g > post.b
  expect brightness(color(tab, Point(1150, 280))) < brightness(color(tab, Point(1150, 330))) - 20
}

test "a shoot comes up where the rules put it, not before spring, and grows into a cane" {
  set_time_limit(10m)
  tab = open_garden()
  before = idle_game(0).grove.network.canes.size
  canes = idle_game(1).grove.network.canes
  foot = (canes[before..].max_by(cane => cane.at.y) else panic("no shoots")).at
  expect tab.texts(css("h2, .tally b")) == ["Year 1, spring", "{before}", "0"]

  tab.click("Let a year pass")
  wait(4s)
  look(tab)
  expect tab.is_disabled("Let a year pass")
  expect tab.texts(css("h2, .tally b")) == ["Year 1, winter", "{before}", "0"]
  expect is_pale(color(tab, foot))

  wait(3s)
  look(tab)
  expect tab.texts(css("h2, .tally b")) == ["Year 2, spring", "{canes.size}", "0"]
  sheath = color(tab, foot)
  expect sheath.r > sheath.b > sheath.g

  pass_years(tab, 1)
  look(tab)
  expect is_green(color(tab, Point(foot.x, foot.y + 3)))
    and is_brown(color(tab, Point(foot.x, foot.y + 9)))
  crown = List.filled_by(20, k => color(tab, Point(foot.x - 50 + 5 * k, foot.y - 100)))
  expect crown.count(leaf => leaf.g > leaf.r * 3 / 2) > 3
}

test "a shoot over the fence is flagged, brings out the neighbor and a note, and is mown" {
  set_time_limit(10m)
  tab = open_garden()
  pass_years(tab, 1)
  expect tab.texts(css(".mail")) == ["Not a word from the neighbors, so far."]

  var years = 1
  while not idle_game(years).grove.network.canes.any(cane => cane.at.y < 0) { years += 1 }
  shoots = idle_game(years).grove.network.canes.filter(cane => neighbor_at(cane.at) is not none)
  at = (shoots.last_where(cane => cane.at.y < 0) else panic("none went north")).at
  pass_years(tab, years - 1)
  look(tab)
  expect is_red(color(tab, Point(at.x, at.y + 13)))
  expect is_pale(color(tab, Point(if at.x < 650 { at.x + 75 } else { at.x - 75 }, at.y)))
  expect tab.texts(css(".tally b"))[1] == "{shoots.size}"
  expect tab.texts(css(".complaint > *")) == [
    "A foreign object has deflected my croquet ball. Yours, I believe.",
    "Colonel Pym, to the north",
  ]

  pass_years(tab, 1)
  look(tab)
  stump = color(tab, at)
  expect stump.r > stump.g > 170
}

test "each garden can be chosen, and its address brings back the same puzzle" {
  set_time_limit(5m)
  tab = open_tab("/?garden=nowhere&seed=-3")
  choose(tab, "New game: Two Groves")
  seed = tab.address().strip_prefix("/?garden=twins&seed=")?.to_int() else panic("{tab.address()}")
  canes = Game(:twins, u32(seed)).grove.network.canes.size
  expect tab.texts(css(".tally dd")) == ["{canes} of 90 wanted", "0 (the limit is 5)"]
  shown = tab.screen()
  tab.reload()
  expect tab.screen() == shown
}

test "keys choose a tool and open the help" {
  set_time_limit(5m)
  tab = open_tab("/")
  tab.press("2")
  expect tab.texts(css("[aria-pressed=true] span")) == ["Spade"]
  tab.press("?")
  expect tab.has_text(css("dialog"), "forgive 5 in all")
  tab.click("Back to the garden")
  expect tab.count(css("dialog")) == 0
}

test "the chalk's hint and the help both say to draw along the runners" {
  tab = open_tab("/")
  tab.press("4")
  expect tab.has_text(css(".hint"), "along the runners")
  tab.press("?")
  expect tab.has_text(css("dialog"), "along the runners")
}

test "the help explains the plan and the last turn, and opens at its top on a phone" {
  set_time_limit(5m)
  tab = open_tab("/")
  tab.resize(390, 760)
  tab.click("How bamboo runs")
  for words in [
    "48 cm of a peephole",
    "30 cm of a spade cut",
    "a good guess as a broad, solid band",
    "Earlier and Later",
    "Clear the soil",
  ] {
    expect tab.has_text(css("dialog"), words)
  }

  expect tab.bounding_box(css("dialog h2")).y > tab.bounding_box(css("dialog")).y
}

test "on a phone, the whole garden fits above the tools, and outlasts a lost GPU" {
  set_time_limit(10m)
  tab = open_garden()
  tab.resize(390, 760)
  use_tool(tab, "Barrier", Point(700, 900), Point(1005, 900))
  expect not tab.overflows_horizontally(css("aside"))
  expect not tab.bounding_box(css("canvas")).overlaps(tab.bounding_box(css(".tools")))

  tab.lose_gpu()
  wait(10s)
  look(tab)
  expect is_blue(color(tab, Point(850, 900)))
}

test "a browser with no GPU is told so" {
  set_time_limit(5m)
  tab = open_tab("/")
  expect tab.is_visible("This page needs WebGPU.")
}
