// What the page's tests share. Places are in the garden's centimeters.
import json
import test_tabs { BrowserTab, TestColor, css, open_blank_tab, wait }
import ./old_saves
import ./rules/chalk { Chalk }
import ./rules/diary { Diary }
import ./rules/game { Game }
import ./rules/geometry { Point }

pub const lily_pond = "/?garden=pond&seed=1"
pub const open_lawn = "/?garden=lawn&seed=7"

// The software GPU is slow, so it only draws when a test is about to look.
pub fn open_garden(address: Str = lily_pond) -> BrowserTab {
  tab = open_blank_tab()
  tab.add_gpu()
  tab.set_frame_rate(5)
  tab.visit(address)
  tab.set_gpu_drawing(false)
  wait(400ms)
  tab
}

pub fn look(tab: BrowserTab) {
  tab.set_gpu_drawing(true)
  wait(400ms)
  tab.set_gpu_drawing(false)
}

// This doesn't use the page's own camera, so that a mistake there would show.
pub fn pixel_of(tab: BrowserTab, at: Point) -> (F64, F64) {
  box = tab.bounding_box(css("canvas"))
  scale = min(box.width / 1760.0, box.height / 1340.0)
  (box.width / 2.0 + F64(at.x - 650) * scale, box.height / 2.0 + F64(at.y - 440) * scale)
}

pub fn point_at(tab: BrowserTab, at: Point) {
  (x, y) = pixel_of(tab, at)
  tab.point_at(css("canvas"), x, y)
}

pub fn use_tool(tab: BrowserTab, tool: Str, from: Point, to: Point) {
  tab.click(css(".tools button", showing: tool))
  point_at(tab, from)
  tab.pointer_down()
  point_at(tab, to)
  tab.pointer_up()
}

pub fn press_all(tab: BrowserTab, keys: Str, times: Int = 1) {
  for _ in 0..times {
    for key in keys.split(' ') { tab.press(key) }
  }
}

pub fn color(tab: BrowserTab, at: Point) -> TestColor {
  (x, y) = pixel_of(tab, at)
  tab.color_at(css("canvas"), x, y)
}

pub fn is_green(c: TestColor) -> Bool { c.g > c.r + 10 and c.g > c.b + 25 }
pub fn is_brown(c: TestColor) -> Bool { 150 > c.r > c.g > c.b }
pub fn is_red(c: TestColor) -> Bool { c.r > c.g + 50 and c.r > c.b + 50 }
pub fn is_pale(c: TestColor) -> Bool { c.r > 160 and c.g > 160 and c.b > 140 }
pub fn is_blue(c: TestColor) -> Bool { c.b > c.r + 30 and c.b > c.g }
pub fn is_gray(c: TestColor) -> Bool { (c.r - c.g).abs() < 14 and (c.g - c.b).abs() < 20 }
pub fn brightness(c: TestColor) -> Int { (c.r + c.g + c.b) / 3 }

pub fn pass_years(tab: BrowserTab, years: Int) {
  for _ in 0..years {
    tab.click("Let a year pass")
    wait(7s)
  }
}

// With no GPU a year never finishes passing, so this reloads after each.
pub fn skip_years(tab: BrowserTab, years: Int) {
  for _ in 0..years {
    tab.press("n")
    tab.reload()
  }
}

pub fn chalk_a_stroke(tab: BrowserTab) {
  tab.focus(css("canvas"))
  press_all(tab, "4 up enter right right enter")
}

// Chooses from the menu of new games.
pub fn choose(tab: BrowserTab, item: Str) {
  tab.click(css("header [aria-haspopup]"))
  tab.click(item)
}

pub fn give_up_for(tab: BrowserTab, item: Str) {
  choose(tab, item)
  tab.click("Give it up")
}

// A blank tab, in a browser that has this save for the page to take up.
pub fn leave_save(text: Str) -> BrowserTab {
  tab = open_blank_tab()
  tab.store(:local, "last-played", text)
  tab
}

// Takes up a save, in a tab that has no GPU.
pub fn open_with_save(text: Str) -> BrowserTab {
  tab = leave_save(text)
  tab.visit("/")
  tab
}

// The Open Lawn was last played, and the Lily Pond is set aside.
pub fn open_with_two_saves(address: Str) -> BrowserTab {
  tab = leave_save(old_saves.lawn_last_played)
  tab.store(:local, "aside/000000001/pond/1", old_saves.pond_set_aside)
  tab.visit(address)
  tab
}

// Takes up a game whose soil hasn't been cleared.
pub fn open_saved(game: Game, drawn: Chalk = Chalk()) -> BrowserTab {
  open_with_save(json.encode(Diary(game, drawn, false)))
}

// The tab's own copy of the game that it's showing.
pub fn saved_diary(tab: BrowserTab) -> Diary {
  json.decode<Diary>(tab.stored(:tab, "game") else panic("nothing is saved"))
}
