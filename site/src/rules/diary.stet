// What's saved of a game: the puzzle, and all that the player has done. The bamboo is grown again
// from that, so a saved game shows nothing that's hidden, and can't get round the rules.
import json { Json }
import ./calendar { Week }
import ./chalk { Chalk }
import ./game { Game, Hole, TrenchKind, Year }
import ./gardens { Garden }
import ./geometry { Line }

pub data Dig is Json { kind: TrenchKind, line: Line, week: Week }

pub data Diary is Json {
  garden: Garden,
  seed: u32,
  year: Year,
  digs: List<Dig>,
  holes: List<Hole>,
  chalk: Chalk,
}

pub fn Diary.new(game: Game, take chalk: Chalk) -> Diary {
  digs = game.trenches.map(it => Dig { kind: it.kind, line: it.line, week: it.week })
  Diary { garden: game.garden, seed: game.seed, year: game.year, digs, holes: game.holes, chalk }
}

// Fails if the rules refuse any of the digging.
pub fn Diary.play_back(self) -> Game {
  var played = Game(@garden, @seed)
  loop {
    for dig in @digs {
      if dig.week == played.now() { played.dig_trench(dig.kind, dig.line, is_new: false) }
    }

    for hole in @holes {
      if hole.week == played.now() { played.dig_hole(hole.at) }
    }

    if played.year == @year { return played }
    played.pass_year()
  }
}
