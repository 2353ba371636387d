// The tool in the player's hand, and what pressing and dragging do with it.
import shading { vec2 }
import ./play
import ./rules/aiming { aim }
import ./rules/cane_marks { marks_under }
import ./rules/game { TrenchKind }
import ./rules/gardens { depth, margin, width }
import ./rules/geometry { Line, Point }
import ./scene/cursor { Cursor }
import ./scene/framing { ground_at }
import ./viewing
import ./wording { describe }

pub table Tool | label: Str | hint: Str {
  barrier      | "Barrier"  | "Drag to bury a barrier. Runners slide along it, and round its ends."
  spade        | "Spade"    | "Drag to cut. A severed runner with no cane lives until its starch runs out."
  trowel       | "Trowel"   | "Press to dig a peephole. It stays open, and harms nothing."
  chalk        | "Chalk"    | "Draw along the runners, where you think they lie. You'll be marked in the end."
  brush        | "Brush"    | "Drag to brush chalk away."
}

// How many centimeters an arrow key moves the tool, without and with Shift.
const short_step = 10
const long_step = 50

// A drag belongs to whatever began it, so no other pointer can move or finish it.
pub type Holder = pointer(id: Int) | keyboard
data Drag { holder: Holder, from: Point }

pub var tool = Tool.barrier
pub var at: Point? = none
var drag: Drag? = none
pub live dragged_by = @drag?.holder

// Once two fingers are on the garden, the tool is out of sight and idle until all are lifted.
var fingers = Set<Int>()
var is_pinching = false

// A finger hides what it's on, so the place where it was lifted is still read out.
var lifted_at: Point? = none

pub live reading: Text? = if viewing.plan is some(plan) and (@at else @lifted_at) is some(point) {
  describe(marks_under(plan.cane_marks, point))
} else {
  none
}

// What letting go now would do.
pub live cursor: Cursor? = if play.is_players_turn and @at is some(point) {
  cursor_at(point)
} else {
  none
}

fn cursor_at(point: Point) -> Cursor {
  stroke = Line(@drag?.from else point, point)
  match @tool {
    :barrier => :trench(:barrier, aim(play.game, :barrier, stroke))
    :spade => :trench(:cut, aim(play.game, :cut, stroke))
    :trowel => :hole(point)
    :chalk => :chalk(point)
    :brush => :brush(point)
  }
}

pub fn pick_up(chosen: Tool) { (@tool, @drag, @lifted_at) = (chosen, none, none) }

pub fn press(event: PointerEvent) {
  if event.touch { @fingers.add(event.id) }
  if @fingers.size > 1 { (@is_pinching, @drag, @at) = (true, none, none) }
  if event.button != 0 or @dragged_by is some(:pointer(_)) { return }
  begin(:pointer(event.id), ground_under(event))
}

pub fn move(event: PointerEvent) { move_to(:pointer(event.id), ground_under(event)) }

pub fn release(event: PointerEvent) {
  if @dragged_by == :pointer(event.id) { finish() }
  lift(event)
}

pub fn interrupt(event: PointerEvent) {
  cancel()
  lift(event)
}

fn lift(event: PointerEvent) {
  _ = @fingers.swap_remove(event.id)
  if @fingers.is_empty() { @is_pinching = false }
}

// The arrows move the tool, and Enter or Space stands for pressing and then for letting go.
pub fn press_key(event: KeyEvent) {
  if event.ctrl or event.alt or event.meta or @dragged_by is some(:pointer(_)) { return }
  step = if event.shift { long_step } else { short_step }
  match event.key {
    "ArrowLeft" => nudge(-step, 0)
    "ArrowRight" => nudge(step, 0)
    "ArrowUp" => nudge(0, -step)
    "ArrowDown" => nudge(0, step)
    "Enter" | " " => if not event.repeat { begin_or_finish() }
    else => return
  }

  event.prevent_default()
}

fn nudge(east: Int, south: Int) {
  from = @at else Point(width / 2, depth / 2)
  (x, y) = (from.x + east, from.y + south)
  move_to(:keyboard, Point(x.clamp(-margin, width + margin), y.clamp(-margin, depth)))
}

fn begin_or_finish() {
  // A tool that's out of sight is only brought back, so nothing is dug unseen.
  point = @at else return nudge(0, 0)
  if @drag is none and @tool != :trowel { begin(:keyboard, point) } else { finish() }
}

fn begin(holder: Holder, point: Point) {
  if @is_pinching or not play.is_players_turn { return }
  @drag = Drag { holder, from: point }
  move_to(holder, point)
}

fn move_to(holder: Holder, point: Point) {
  if @is_pinching or (@drag is some(held) and held.holder != holder) { return }
  @at = point

  // The chalk and the brush work as they go, and the other tools when they're let go.
  held = @drag else return
  match @tool {
    :chalk => @drag = Drag { ..held, from: play.draw_chalk(held.from, point) }
    :brush => {
      play.brush_off(Line(held.from, point))
      @drag = Drag { ..held, from: point }
    }
    else => {}
  }
}

fn finish() {
  match @cursor {
    some(:trench(kind, aimed)) => play.dig_trench(kind, aimed)
    some(:hole(point)) => play.dig_hole(point)
    else => {}
  }

  @drag = none
}

pub fn cancel() { @drag = none }

// A drag that began in one spring mustn't end in another.
pub fn step_plan(by: Int) {
  if viewing.is_plan_open { cancel() }
  viewing.step(by)
}

pub fn switch_plan() {
  if viewing.is_looking_back { cancel() }
  @lifted_at = none
  viewing.switch_plan()
}

pub fn leave(event: PointerEvent) {
  // The garden holds on to a finger, so if one leaves, its lifting might never be heard.
  lift(event)
  if @drag is none {
    (@at, @lifted_at) = (none, if event.touch { @at } else { none })
  }
}

pub fn lose_focus() {
  if @dragged_by == :keyboard { cancel() }
}

fn ground_under(event: PointerEvent) -> Point {
  ground_at(vec2(F32(event.x), F32(event.y)), vec2(F32(event.width), F32(event.height)))
}
