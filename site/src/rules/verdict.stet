// How a game is judged.
import ./calendar { Week }
import ./chalk { Chalk, MapScore }
import ./game { Game }
import ./gardens { Neighbor, neighbor_at }
import ./network { Cane, Network }

// The neighbors will put up with this many shoots between them, in all ten years.
pub const patience = 5
pub const map_points_wanted = 30

// The shoots that have come up in a neighbor's garden by this week.
pub fn shoots_next_door(network: Network, neighbor: Neighbor, week: Week) -> List<Cane> {
  network.canes.filter(cane => cane.sprouted <= week and neighbor_at(cane.at) == neighbor)
}

pub fn escapes(network: Network, week: Week) -> Int {
  network.canes.count(cane => cane.sprouted <= week and neighbor_at(cane.at) is not none)
}

// The living canes in the player's own garden in this week.
pub fn canes_at_home(network: Network, week: Week) -> Int {
  network.canes.count(cane => {
    is_dead = network.has_starved_by(cane.joint, week)
    cane.sprouted <= week and neighbor_at(cane.at) is none and not is_dead
  })
}

pub data Verdict { escapes: Int, canes: Int, canes_wanted: Int, map: MapScore }

pub fn Verdict.new(game: Game, chalk: Chalk) -> Verdict {
  network = game.grove.network
  Verdict {
    escapes: escapes(network, game.now()),
    canes: canes_at_home(network, game.now()),
    canes_wanted: game.garden.canes_wanted,
    map: chalk.score(network),
  }
}

pub fn Verdict.kept_peace(self) -> Bool { @escapes <= patience }
pub fn Verdict.grew_grove(self) -> Bool { @canes >= @canes_wanted }
pub fn Verdict.drew_map(self) -> Bool { @map.points() >= map_points_wanted }
