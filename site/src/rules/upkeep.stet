// What each piece of the network earns and owes in a year. Amounts are in grams of starch.
import ./calendar { Week, weeks_in_year }
import ./gardens { neighbor_at }
import ./joints { Joint }
import ./network { Cane, Network }
import ./starch { PieceId }

pub const joint_upkeep = 5
const first_year_yield = 4
const full_yield = 66

// The cane that was planted is far larger than any of its offspring.
pub const mother_yield = 1150

// A cane spends its first summer putting out leaves, so a young runner lives off the old grove.
// The neighbors mow theirs before they have any leaves at all.
fn yield_of(cane: Cane, joint: Joint, winter: Week) -> Size {
  if joint.link == :planted { return mother_yield }
  if neighbor_at(cane.at) is not none { return 0 }
  if winter - cane.sprouted < weeks_in_year { first_year_yield } else { full_yield }
}

fn income(network: Network, piece: PieceId, winter: Week) -> Size {
  network.canes.sum(cane => {
    joint = network.joints[cane.joint]
    if joint.piece == piece { Int(yield_of(cane, joint, winter)) } else { 0 }
  })
}

fn upkeep(network: Network, piece: PieceId) -> Size { network.size_of(piece) * joint_upkeep }

// What each piece can spend on growing, and still get through the coming winter.
pub fn spare_starch(network: Network, winter: Week) -> List<Int> {
  List.filled_by(network.stores.pieces.size, piece => {
    shortfall = Int(upkeep(network, piece)) - income(network, piece, winter)
    network.stores.pieces[piece].grams - max(shortfall, 0)
  })
}

pub fn overwinter(edit network: Network, winter: Week) {
  for piece in 0..network.stores.pieces.size {
    network.settle(piece, income(network, piece, winter), upkeep(network, piece), winter)
  }
}
