// All of the bamboo, above and below the ground, and the walls that stand in its way. Other modules
// can only change it through these methods, so the rules here hold whatever they do.
import ./calendar { Week }
import ./geometry { Line, Point }
import ./joints { Joint, JointId, are_in_pieces, detach }
import ./starch { PieceId, Stores }

// These are in grams of starch.
pub const joint_cost = 10
pub const cane_cost = 30

pub data Cane { at: Point, joint: JointId, sprouted: Week }

pub type Network {
  pub readonly joints: List<Joint>,
  pub readonly canes: List<Cane>,
  pub readonly walls: List<Line>,
  pub readonly stores: Stores,
}
  // No runner crosses a barrier or the edge of an obstacle.
  claim every joint in @joints {
    every wall in @walls { not joint.crosses(wall) }
  }
  // Every cane stands on a runner that was there first.
  claim every cane in @canes {
    cane.joint < @joints.size
      and @joints[cane.joint].at() == cane.at
      and @joints[cane.joint].grown < cane.sprouted
  }
  claim are_in_pieces(@joints, @stores.pieces.size)

pub fn Network.new(take walls: List<Line>) -> Network {
  Network { joints: [], canes: [], walls, stores: Stores() }
}

pub fn Network.size_of(self, piece: PieceId) -> Size {
  @joints.count(joint => joint.piece == piece)
}

// When this joint's piece starved, if it has.
pub fn Network.death_of(self, id: JointId) -> Week? { @stores.pieces[@joints[id].piece].starved }

pub fn Network.is_alive(self, id: JointId) -> Bool { @death_of(id) is none }

pub fn Network.plant(edit self, at: Point, grams: Size, week: Week) -> JointId {
  piece = @stores.open(grams)
  @joints.push(Joint { stem: Line(at, at), link: :planted, piece, grown: week })
  @joints.size - 1
}

// Grows a new joint, unless a wall is in the way or its own piece can't pay.
pub fn Network.extend(edit self, parent: JointId, to: Point, week: Week) -> JointId? {
  require parent < @joints.size
  spec from = (old @joints)[parent]
  spec is_clear = every wall in old @walls { not Line(from.at(), to).touches(wall) }
  spec grams = (old @stores).pieces[from.piece].grams
  claim (result is not none) == (is_clear and grams >= joint_cost)
  claim if result is some(id) {
    @joints[id].at() == to and @joints[id].link == :joined(parent)
  }

  claim result is none or @stores.pieces[from.piece].grams == grams - joint_cost
  claim result is none or old @is_alive(parent)
  claim @stores.differ_only_in(from.piece, old @stores)

  (stem, piece) = (Line(@joints[parent].at(), to), @joints[parent].piece)
  if @walls.any(wall => stem.touches(wall)) { return none }
  if not @stores.spend(piece, joint_cost) { return none }
  @joints.push(Joint { stem, link: :joined(parent), piece, grown: week })
  @joints.size - 1
}

// Sends up a cane from a joint, if its own piece can pay.
pub fn Network.sprout(edit self, id: JointId, week: Week) {
  require id < @joints.size and @joints[id].grown < week
  spec piece = (old @joints)[id].piece
  spec left = (old @stores).pieces[piece].grams - cane_cost
  claim @canes.size == old @canes.size + (if left >= 0 { 1 } else { 0 })
  claim left < 0 or (@stores.pieces[piece].grams == left and old @is_alive(id))
  claim @stores.differ_only_in(piece, old @stores)

  if @stores.spend(@joints[id].piece, cane_cost) {
    @canes.push(Cane { at: @joints[id].at(), joint: id, sprouted: week })
  }
}

pub fn Network.settle(edit self, piece: PieceId, income: Size, upkeep: Size, week: Week) {
  @stores.settle(piece, income, upkeep, week)
}

// Cuts every runner that crosses the line.
pub fn Network.cut_along(edit self, line: Line, week: Week) {
  claim @stores.total() == old @stores.total()
  claim @walls == old @walls and @canes == old @canes and @joints.size == old @joints.size
  claim every id, before in old @joints {
    @joints[id].stem == before.stem
      and @joints[id].link == (if before.crosses(line) { :cut(week) } else { before.link })
  }

  for id in 0..@joints.size {
    invariant every k, before in old @joints {
      @joints[k].stem == before.stem
        and @joints[k].link
          == (if k < id and before.crosses(line) { :cut(week) } else { before.link })
    }

    if @joints[id].crosses(line) { @cut(id, week) }
  }
}

// Digging the trench for a barrier cuts whatever had already grown across it.
pub fn Network.bury(edit self, barrier: Line, week: Week) {
  claim @walls == old @walls + [barrier]
  claim @stores.total() == old @stores.total()

  @cut_along(barrier, week)
  @walls.push(barrier)
}

// The two pieces share the starch in proportion to their joints, and no other piece is touched.
fn Network.cut(edit self, id: JointId, week: Week) {
  require id < @joints.size
  spec kept = (old @joints)[id].piece
  spec severed = old @stores.pieces.size
  spec grams = (old @stores).pieces[kept].grams
  claim @joints[id].piece == severed
  claim @stores.pieces[kept].grams + @stores.pieces[severed].grams == grams
  claim @stores.pieces[severed].grams
    == grams * @size_of(severed) / (@size_of(kept) + @size_of(severed))
  claim @stores.differ_only_in(kept, old @stores)

  (piece, new_piece) = (@joints[id].piece, @stores.pieces.size)
  detach(edit @joints, id, week, new_piece)
  moved = @joints.count(joint => joint.piece == new_piece)
  left = @joints.count(joint => joint.piece == piece)
  _ = @stores.divide(piece, moved, left + moved)
}
