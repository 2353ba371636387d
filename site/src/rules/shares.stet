// Why the shares that a trench gives out never come to more than a store holds. Nothing here runs.
import ./joints { Joint }
import ./starch { Offcut, PieceId, Store, taken_from }

spec fn joints_cut_from(piece: Int, offcuts: [Offcut]) -> Int {
  offcuts.sum(offcut => if offcut.source == piece { offcut.part } else { 0 })
}

// Each share is rounded down, so together they're no more than their joints' part of the store.
pub proof fn shares_add_up(piece: PieceId, whole: Size, offcuts: [Offcut], pieces: [Store]) {
  require piece < pieces.size
  require every offcut in offcuts { offcut.source != piece or offcut.whole == whole }

  spec (taken, part) = (taken_from(piece, offcuts, pieces), joints_cut_from(piece, offcuts))
  claim taken * whole <= pieces[piece].grams * part
  claim whole > 0 or taken == 0

  if offcuts.size > 0 {
    shares_add_up(piece, whole, offcuts[..offcuts.size - 1], pieces)
  }
}

// How many joints are in those of the first `n` offcuts that came from `source`.
spec fn moved(joints: [Joint], first: Int, offcuts: [Offcut], n: Int, source: Int) -> Int {
  joints.count(joint => {
    k = joint.piece - first
    0 <= k < n and k < offcuts.size and offcuts[k].source == source
  })
}

// No joint is in two offcuts.
pub proof fn offcuts_hold_their_joints(
  joints: [Joint],
  first: Int,
  offcuts: [Offcut],
  n: Size,
  source: Int,
) {
  require n <= offcuts.size
  require every k, offcut in offcuts { offcut.part == joints.count(it => it.piece == first + k) }
  claim joints_cut_from(source, offcuts[..n]) == moved(joints, first, offcuts, n, source)
  decreases n

  if n > 0 {
    offcuts_hold_their_joints(joints, first, offcuts, n - 1, source)
  }
}

// A piece can only lose joints that it had.
pub proof fn no_more_than_it_had(
  before: [Joint],
  after: [Joint],
  first: Int,
  offcuts: [Offcut],
  source: Int,
) {
  require before.size == after.size
  require every id, joint in after {
    joint.piece < first
      or (joint.piece - first < offcuts.size
        and offcuts[joint.piece - first].source == before[id].piece)
  }

  claim moved(after, first, offcuts, offcuts.size, source) <= before.count(it => it.piece == source)

  if after.size > 0 {
    no_more_than_it_had(before[..after.size - 1], after[..after.size - 1], first, offcuts, source)
  }
}
