// The joints that runners are made of, and how they fall into pieces.
import ./calendar { Week }
import ./geometry { Line, Point }
import ./starch { PieceId }

pub type JointId = Size

// A cut takes out the whole length of stem that led to a joint. The replay still needs its parent.
pub type Link = planted | joined(parent: JointId) | cut(parent: JointId, week: Week)

// A joint is at the far end of its `stem`.
pub data Joint { stem: Line, link: Link, piece: PieceId, grown: Week }

pub fn Joint.at(self) -> Point { @stem.to }

pub fn Joint.crosses(self, line: Line) -> Bool { @link is :joined(_) and @stem.touches(line) }

// Runners have no gaps, and two joints are in the same piece just when they're still connected.
pub spec fn are_in_pieces(joints: [Joint], piece_count: Int) -> Bool {
  every id, joint in joints {
    joint.piece < piece_count
      and if joint.link is :joined(parent) {
        parent < id
          and joints[parent].at() == joint.stem.from
          and joints[parent].piece == joint.piece
      } else {
        every older in 0..id { joints[older].piece != joint.piece }
      }
  }
}

// For each stem that crosses the line, in order, the piece that it's in.
pub spec fn pieces_across(joints: [Joint], line: Line) -> [PieceId] {
  joints.filter(joint => joint.crosses(line)).map(joint => joint.piece)
}

// Whether a joint is as a trench should leave it. Each cut stem starts a new piece, and those are
// numbered from `first`. The part that has a piece's oldest joint keeps that piece's number.
pub spec fn Joint.is_cut_from(self, before: Joint, line: Line, week: Week, first: Int) -> Bool {
  @stem == before.stem
    and @grown == before.grown
    and if before.link is :joined(parent) and before.stem.touches(line) {
      @link == :cut(parent, week) and @piece >= first
    } else {
      @link == before.link and (@link is :joined(_) or @piece == before.piece)
    }
}

// Whether a piece is `source`, or one of the new pieces that were cut from it.
pub spec fn comes_from(piece: Int, source: Int, first: Int, sources: [PieceId]) -> Bool {
  if piece < first {
    piece == source
  } else {
    sources.get(piece - first) is some(it) and it == source
  }
}

// Cuts each stem that crosses the line, and moves all that grew from there into a new piece.
// Returns the piece that each new one came from.
pub fn sever(edit joints: List<Joint>, line: Line, week: Week, first: PieceId) -> List<PieceId> {
  proved require are_in_pieces(joints, first)
  spec before = old joints
  claim result == pieces_across(before, line)
  claim joints.size == before.size and are_in_pieces(joints, first + result.size)
  claim every id, joint in joints {
    joint.is_cut_from(before[id], line, week, first)
      and comes_from(joint.piece, before[id].piece, first, result)
  }

  var sources = List<PieceId>()

  // A joint is younger than its parent, so one pass finds them all.
  for id in 0..joints.size {
    invariant are_in_pieces(joints[..id], first + sources.size)
    invariant every k, joint in joints {
      if k < id {
        joint.is_cut_from(before[k], line, week, first)
          and comes_from(joint.piece, before[k].piece, first, sources)
      } else {
        joint == before[k]
      }
    }

    :joined(parent) = joints[id].link else continue
    if joints[id].crosses(line) {
      sources.push(joints[id].piece)
      joints[id] = Joint { ..joints[id], link: :cut(parent, week), piece: first + sources.size - 1 }
    } else {
      joints[id].piece = joints[parent].piece
    }
  }

  sources
}
