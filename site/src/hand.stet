// The tool in the player's hand, and what pressing and dragging do with it.
import shading { vec2 }
import ./play
import ./rules/aiming { aim }
import ./rules/game { TrenchKind }
import ./rules/geometry { Line, Point }
import ./scene/cursor { Cursor }
import ./scene/framing { ground_at }

pub table Tool | label: Str | hint: Str {
  barrier      | "Barrier"  | "Drag to bury a barrier. Runners slide along it, and round its ends."
  spade        | "Spade"    | "Drag to cut. A severed runner with no cane lives until its starch runs out."
  trowel       | "Trowel"   | "Press to dig a peephole. It stays open, and harms nothing."
  chalk        | "Chalk"    | "Draw where you think the runners lie. You'll be marked in the end."
  brush        | "Brush"    | "Drag to brush chalk away."
}

// A drag belongs to one pointer, so a second finger can't disturb it.
data Drag { pointer: Int, from: Point }

pub var tool = Tool.barrier
pub var at: Point? = none
var drag: Drag? = none
pub live is_dragging = @drag is not none

// What letting go now would do.
pub live cursor: Cursor? = if play.is_players_turn and @at is some(point) {
  cursor_at(point)
} else {
  none
}

fn cursor_at(point: Point) -> Cursor {
  stroke = Line(@drag?.from else point, point)
  match @tool {
    :barrier => :trench(:barrier, aim(play.game, :barrier, stroke))
    :spade => :trench(:cut, aim(play.game, :cut, stroke))
    :trowel => :hole(point)
    :chalk => :chalk(point)
    :brush => :brush(point)
  }
}

pub fn pick_up(chosen: Tool) { (@tool, @drag) = (chosen, none) }

pub fn press(event: PointerEvent) {
  if event.button != 0 or @drag is not none or not play.is_players_turn { return }
  @drag = Drag { pointer: event.id, from: ground_under(event) }
  move(event)
}

pub fn move(event: PointerEvent) {
  if @drag is some(held) and held.pointer != event.id { return }
  point = ground_under(event)
  @at = point

  // The chalk and the brush work as they go, and the other tools when they're let go.
  held = @drag else return
  match @tool {
    :chalk => @drag = Drag { ..held, from: play.draw_chalk(held.from, point) }
    :brush => {
      play.brush_off(Line(held.from, point))
      @drag = Drag { ..held, from: point }
    }
    else => {}
  }
}

pub fn release(event: PointerEvent) {
  if @drag?.pointer != event.id { return }
  match @cursor {
    some(:trench(kind, line)) => play.dig_trench(kind, line)
    some(:hole(point)) => play.dig_hole(point)
    else => {}
  }

  @drag = none
}

pub fn cancel() { @drag = none }

pub fn leave() {
  if @drag is none { @at = none }
}

fn ground_under(event: PointerEvent) -> Point {
  ground_at(vec2(F32(event.x), F32(event.y)), vec2(F32(event.width), F32(event.height)))
}
