// The joints that runners are made of, and how they fall into pieces.
import ./calendar { Week }
import ./geometry { Line, Point }
import ./starch { PieceId }

pub type JointId = Size

// A cut takes out the whole length of stem that led to a joint.
pub type Link = planted | joined(parent: JointId) | cut(week: Week)

// A joint is at the far end of its `stem`.
pub data Joint { stem: Line, link: Link, piece: PieceId, grown: Week }

pub fn Joint.at(self) -> Point { @stem.to }

pub fn Joint.crosses(self, line: Line) -> Bool { @link is :joined(_) and @stem.touches(line) }

// Runners have no gaps, and two joints are in the same piece just when they're still connected.
pub spec fn are_in_pieces(joints: [Joint], piece_count: Int) -> Bool {
  every id, joint in joints {
    joint.piece < piece_count
      and if joint.link is :joined(parent) {
        parent < id
          and joints[parent].at() == joint.stem.from
          and joints[parent].piece == joint.piece
      } else {
        every older in 0..id { joints[older].piece != joint.piece }
      }
  }
}

// Cuts the stem that leads to a joint, and moves all that grew from there into a new piece.
pub fn detach(edit joints: List<Joint>, first: JointId, week: Week, new_piece: PieceId) {
  proved require first < joints.size and are_in_pieces(joints, new_piece)
  spec before = old joints
  claim joints.size == before.size and are_in_pieces(joints, new_piece + 1)
  claim joints[first] == Joint { ..before[first], link: :cut(week), piece: new_piece }
  claim every id, joint in joints {
    id == first or is_kept_or_moved(before[id], joint, before[first].piece, new_piece)
  }

  joints[first] = Joint { ..joints[first], link: :cut(week), piece: new_piece }

  // A joint is younger than its parent, so one pass finds them all.
  for id in first + 1..joints.size {
    invariant joints[first] == Joint { ..before[first], link: :cut(week), piece: new_piece }
    invariant every k, joint in joints {
      if first < k < id and before[k].link is :joined(p) and joints[p].piece == new_piece {
        before[k].piece == before[first].piece and joint == Joint { ..before[k], piece: new_piece }
      } else {
        k == first or joint == before[k]
      }
    }

    if joints[id].link is :joined(parent) and joints[parent].piece == new_piece {
      joints[id].piece = new_piece
    }
  }
}

pub spec fn is_kept_or_moved(before: Joint, after: Joint, from: PieceId, to: PieceId) -> Bool {
  after == before or (before.piece == from and after == Joint { ..before, piece: to })
}
