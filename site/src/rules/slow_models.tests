// What the slow models share. None of it goes by the geometry or the dates of the code they check.
import ./game { Game }
import ./geometry { Line, Point }
import ./network { Network }

pub fn distance(line: Line, at: Point) -> F64 {
  (east, south) = (F64(line.to.x - line.from.x), F64(line.to.y - line.from.y))
  (x, y) = (F64(at.x - line.from.x), F64(at.y - line.from.y))
  along = ((x * east + y * south) / max(east * east + south * south, 1.0)).clamp(0.0, 1.0)
  (x - along * east).hypot(y - along * south)
}

// Some dug ground, with the whole network as the digging found it.
pub data Clue { line: Line, reach: F64, network: Network }

pub fn Clue.has(self, at: Point) -> Bool { distance(@line, at) <= @reach + 1e-9 }

// This is for a spade cut that has just been dug.
pub fn clue_of_cut(line: Line, game: Game) -> Clue {
  Clue { line, reach: 30.0, network: game.grove.network }
}

pub fn clues_of_holes(game: Game) -> List<Clue> {
  game.holes.map(hole => Clue {
    line: Line(hole.at, hole.at),
    reach: 48.0,
    network: game.grove.network,
  })
}
