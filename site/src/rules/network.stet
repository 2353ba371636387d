// All of the bamboo, above and below the ground, and the walls that stand in its way. Other modules
// can only change it through these methods, so the rules here hold whatever they do.
import ./calendar { Week }
import ./geometry { Line, Point }
import ./joints { Joint, JointId, are_in_pieces, comes_from, pieces_across, sever }
import ./shares { no_more_than_it_had, offcuts_hold_their_joints, shares_add_up }
import ./starch { Offcut, PieceId, Stores, taken_from }

// These are in grams of starch.
pub const joint_cost = 10
pub const cane_cost = 30

pub data Cane { at: Point, joint: JointId, sprouted: Week }

pub type Network {
  pub readonly joints: List<Joint>,
  pub readonly canes: List<Cane>,
  pub readonly walls: List<Line>,
  pub readonly stores: Stores,
}
  // No runner crosses a barrier or the edge of an obstacle.
  claim every joint in @joints {
    joint.link is not :joined(_) or every wall in @walls { not joint.stem.touches(wall) }
  }
  // Every cane stands on a runner that was there first.
  claim every cane in @canes {
    cane.joint < @joints.size
      and @joints[cane.joint].at() == cane.at
      and @joints[cane.joint].grown < cane.sprouted
  }
  claim are_in_pieces(@joints, @stores.pieces.size)

pub fn Network.new(take walls: List<Line>) -> Network {
  Network { joints: [], canes: [], walls, stores: Stores() }
}

pub fn Network.size_of(self, piece: PieceId) -> Size {
  @joints.count(joint => joint.piece == piece)
}

// When this joint's piece starved, if it has.
pub fn Network.death_of(self, id: JointId) -> Week? { @stores.pieces[@joints[id].piece].starved }

pub fn Network.is_alive(self, id: JointId) -> Bool { @death_of(id) is none }

pub fn Network.has_starved_by(self, id: JointId, week: Week) -> Bool {
  @death_of(id) is some(death) and death <= week
}

pub fn Network.plant(edit self, at: Point, grams: Size, week: Week) -> JointId {
  piece = @stores.open(grams)
  @joints.push(Joint { stem: Line(at, at), link: :planted, piece, grown: week })
  @joints.size - 1
}

// Grows a new joint, unless a wall is in the way or its own piece can't pay.
pub fn Network.extend(edit self, parent: JointId, to: Point, week: Week) -> JointId? {
  require parent < @joints.size
  spec from = (old @joints)[parent]
  spec is_clear = every wall in old @walls { not Line(from.at(), to).touches(wall) }
  spec grams = (old @stores).pieces[from.piece].grams
  claim (result is not none) == (is_clear and grams >= joint_cost)
  claim if result is some(id) {
    @joints[id].at() == to and @joints[id].link == :joined(parent)
  }

  claim result is none or @stores.pieces[from.piece].grams == grams - joint_cost
  claim result is none or old @is_alive(parent)
  claim @stores.differ_only_in(from.piece, old @stores)

  (stem, piece) = (Line(@joints[parent].at(), to), @joints[parent].piece)
  if @walls.any(wall => stem.touches(wall)) { return none }
  if not @stores.spend(piece, joint_cost) { return none }
  @joints.push(Joint { stem, link: :joined(parent), piece, grown: week })
  @joints.size - 1
}

// Sends up a cane from a joint, if its own piece can pay.
pub fn Network.sprout(edit self, id: JointId, week: Week) {
  require id < @joints.size and @joints[id].grown < week
  spec piece = (old @joints)[id].piece
  spec left = (old @stores).pieces[piece].grams - cane_cost
  claim @canes.size == old @canes.size + (if left >= 0 { 1 } else { 0 })
  claim left < 0 or (@stores.pieces[piece].grams == left and old @is_alive(id))
  claim @stores.differ_only_in(piece, old @stores)

  if @stores.spend(@joints[id].piece, cane_cost) {
    @canes.push(Cane { at: @joints[id].at(), joint: id, sprouted: week })
  }
}

pub fn Network.settle(edit self, piece: PieceId, income: Size, upkeep: Size, week: Week) {
  require piece < @stores.pieces.size
  claim @stores.pieces[piece].is_settled_from((old @stores).pieces[piece], income - upkeep, week)
  claim @stores.differ_only_in(piece, old @stores)
  claim @joints == old @joints and @canes == old @canes and @walls == old @walls

  @stores.settle(piece, income, upkeep, week)
}

// Whether this is `before`, with just the stems that cross the line cut, and the starch shared out.
pub spec fn Network.is_cut_from(self, before: Network, line: Line, week: Week) -> Bool {
  (first, sources) = (before.stores.pieces.size, pieces_across(before.joints, line))
  @canes == before.canes
    and @joints.size == before.joints.size
    and @shares_starch_of(before, sources)
    and every id, joint in @joints {
      joint.is_cut_from(before.joints[id], line, week, first)
        and comes_from(joint.piece, before.joints[id].piece, first, sources)
    }
}

// Each new piece has its source's starch in proportion to its joints, rounded down. Each old piece
// has lost just what went with those that were cut from it, and no piece has died or come to life.
pub spec fn Network.shares_starch_of(self, before: Network, sources: [PieceId]) -> Bool {
  (now, was) = (@stores.pieces, before.stores.pieces)
  now.size == was.size + sources.size
    and (every k, source in sources {
      source < was.size
        and before.size_of(source) > 0
        and now[was.size + k].starved == was[source].starved
        and now[was.size + k].grams
          == was[source].grams * @size_of(was.size + k) / before.size_of(source)
    })
    and every piece, store in was {
      now[piece].starved == store.starved
        and store.grams - now[piece].grams == range_list(0, sources.size).sum(k => {
          if sources[k] == piece { now[was.size + k].grams } else { 0 }
        })
    }
}

// Cuts every runner that crosses the line.
pub fn Network.cut_along(edit self, line: Line, week: Week) {
  claim @is_cut_from(old self, line, week)
  claim @stores.total() == old @stores.total()
  claim @walls == old @walls

  first = @stores.pieces.size
  sizes = List.filled_by(first, piece => @size_of(piece))
  sources = sever(edit @joints, line, week, first)
  offcuts = List.filled_by(sources.size, k => Offcut {
    source: sources[k],
    part: @joints.count(joint => joint.piece == first + k),
    whole: sizes[sources[k]],
  })

  prove every piece, store in @stores.pieces {
    taken_from(piece, offcuts, @stores.pieces) <= store.grams
  } by {
    offcuts_hold_their_joints(@joints, first, offcuts, offcuts.size, piece)
    no_more_than_it_had(old @joints, @joints, first, offcuts, piece)
    shares_add_up(piece, sizes[piece], offcuts, @stores.pieces)
  }

  @stores.divide(offcuts)
}

// Digging the trench for a barrier cuts whatever had already grown across it.
pub fn Network.bury(edit self, barrier: Line, week: Week) {
  claim @is_cut_from(old self, barrier, week)
  claim @walls == old @walls + [barrier]
  claim @stores.total() == old @stores.total()

  @cut_along(barrier, week)
  @walls.push(barrier)
}

// A piece that a trench misses loses neither a joint nor a gram, and no old piece gains by a
// trench.
pub proof fn a_trench_spares_other_pieces(
  before: Network,
  after: Network,
  line: Line,
  week: Week,
  piece: PieceId,
) {
  require after.is_cut_from(before, line, week) and piece < before.stores.pieces.size
  claim after.stores.pieces[piece].grams <= before.stores.pieces[piece].grams
  claim if every joint in before.joints { joint.piece != piece or not joint.crosses(line) } {
    after.stores.pieces[piece] == before.stores.pieces[piece]
      and every id, joint in before.joints { joint.piece != piece or after.joints[id] == joint }
  }
}
