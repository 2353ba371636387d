// What each piece of the network earns and owes in a year. Amounts are in grams of starch.
import ./calendar { Week, weeks_in_year }
import ./gardens { neighbor_at }
import ./joints { Joint }
import ./network { Cane, Network }
import ./starch { PieceId }

pub const joint_upkeep = 5
const first_year_yield = 4
const full_yield = 66

// The cane that was planted is far larger than any of its offspring.
pub const mother_yield = 1150

// A cane spends its first summer putting out leaves, so a young runner lives off the old grove.
// The neighbors mow theirs before they have any leaves at all.
fn yield_of(cane: Cane, joint: Joint, winter: Week) -> Size {
  if joint.link == :planted { return mother_yield }
  if neighbor_at(cane.at) is not none { return 0 }
  if winter - cane.sprouted < weeks_in_year { first_year_yield } else { full_yield }
}

fn income(network: Network, piece: PieceId, winter: Week) -> Size {
  claim result - upkeep(network, piece) == surplus(network.joints, network.canes, piece, winter)

  network.canes.sum(cane => {
    joint = network.joints[cane.joint]
    if joint.piece == piece { Int(yield_of(cane, joint, winter)) } else { 0 }
  })
}

fn upkeep(network: Network, piece: PieceId) -> Size { network.size_of(piece) * joint_upkeep }

// What each piece can spend on growing, and still get through the coming winter.
pub fn spare_starch(network: Network, winter: Week) -> List<Int> {
  List.filled_by(network.stores.pieces.size, piece => {
    shortfall = Int(upkeep(network, piece)) - income(network, piece, winter)
    network.stores.pieces[piece].grams - max(shortfall, 0)
  })
}

// What a piece's own canes earn in a year, less the upkeep of its own joints. This is README.md's
// rule, and shares no figure with the code that it checks.
pub spec fn surplus(joints: [Joint], canes: [Cane], piece: Int, winter: Int) -> Int {
  earned = canes.sum(cane => {
    if cane.joint >= joints.size or joints[cane.joint].piece != piece {
      0
    } else if joints[cane.joint].link == :planted {
      1150
    } else if neighbor_at(cane.at) is not none {
      0
    } else if cane.sprouted + 52 <= winter {
      66
    } else {
      4
    }
  })

  earned - 5 * joints.count(joint => joint.piece == piece)
}

pub fn overwinter(edit network: Network, winter: Week) {
  spec before = old network
  claim network.joints == before.joints and network.canes == before.canes
  claim network.walls == before.walls and network.stores.pieces.size == before.stores.pieces.size
  claim every piece, store in before.stores.pieces {
    net = surplus(before.joints, before.canes, piece, winter)
    network.stores.pieces[piece].is_settled_from(store, net, winter)
  }

  for piece in 0..network.stores.pieces.size {
    invariant every other, store in before.stores.pieces {
      now = network.stores.pieces[other]
      net = surplus(before.joints, before.canes, other, winter)
      if other < piece { now.is_settled_from(store, net, winter) } else { now == store }
    }

    network.settle(piece, income(network, piece, winter), upkeep(network, piece), winter)
  }
}
