// What a year may do to the network, wherever the bamboo chooses to grow. Nothing here runs.
import ./calendar { weeks_in_year }
import ./network { Network, cane_cost, joint_cost }
import ./upkeep { surplus }

// A year only adds joints and canes. It starts no new piece, and moves no wall.
pub spec fn only_adds(before: Network, after: Network) -> Bool {
  after.walls == before.walls
    and after.stores.pieces.size == before.stores.pieces.size
    and after.joints.size >= before.joints.size
    and after.canes.size >= before.canes.size
    and (every id, joint in before.joints { after.joints[id] == joint })
    and (every id, cane in before.canes { after.canes[id] == cane })
}

// New joints are dated in that year's summer, and new canes in the spring that ends it.
pub spec fn is_in_season(before: Network, after: Network, year: Int) -> Bool {
  start = year * weeks_in_year
  ran_between(before, after, start + 4, start + 19)
    and shot_between(before, after, start + 44, start + 48)
}

pub spec fn ran_between(before: Network, after: Network, first: Int, last: Int) -> Bool {
  every id in before.joints.size..after.joints.size { first <= after.joints[id].grown <= last }
}

pub spec fn shot_between(before: Network, after: Network, first: Int, last: Int) -> Bool {
  every id in before.canes.size..after.canes.size { first <= after.canes[id].sprouted <= last }
}

// Each piece pays for its summer's joints from its own store, gets through the winter on its own
// canes or starves, and then pays for its spring's shoots from what's left. The prices are
// README.md's, and not taken from the code.
pub spec fn each_pays_its_way(before: Network, after: Network, year: Int) -> Bool {
  winter = year * weeks_in_year + 35
  only_adds(before, after) and every piece, store in before.stores.pieces {
    now = after.stores.pieces[piece]
    (joints, canes) = (new_joints(before, after, piece), new_canes(before, after, piece))
    in_autumn = store.grams - joints * 10
    in_spring = in_autumn + surplus(after.joints, before.canes, piece, winter)
    in_autumn >= 0
      and if store.starved is not none {
        now == store and joints == 0 and canes == 0
      } else if in_spring < 0 {
        now.starved is some(week) and week == winter and canes == 0
      } else {
        now.starved is none and now.grams == in_spring - canes * 30
      }
  }
}

// The stores have changed just by the cost of what each piece has grown.
pub spec fn is_paid_for(before: Network, after: Network) -> Bool {
  only_adds(before, after) and every piece, store in before.stores.pieces {
    (joints, canes) = (new_joints(before, after, piece), new_canes(before, after, piece))
    after.stores.pieces[piece].starved == store.starved
      and after.stores.pieces[piece].grams == store.grams - joints * joint_cost - canes * cane_cost
  }
}

pub spec fn new_joints(before: Network, after: Network, piece: Int) -> Int {
  after.joints.count(joint => joint.piece == piece)
    - before.joints.count(joint => joint.piece == piece)
}

pub spec fn new_canes(before: Network, after: Network, piece: Int) -> Int {
  after.canes[before.canes.size..].count(
    cane => cane.joint < after.joints.size and after.joints[cane.joint].piece == piece
  )
}
