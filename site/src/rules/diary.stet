// What's saved of a game: the puzzle, and all that the player has done. The bamboo is grown again
// from that, so a saved game shows nothing that's hidden, and can't get round the rules.
import json { Json }
import ./calendar { Week, years_in_game }
import ./chalk { Chalk }
import ./game { Game, Hole, TrenchKind, Year }
import ./gardens { Garden }
import ./geometry { Line }

pub data Puzzle { garden: Garden, seed: u32 }

pub data Dig is Json { kind: TrenchKind, line: Line, week: Week }

// A diary from before there was a last turn doesn't have `is_cleared`, and its soil cleared by
// itself after ten years.
pub data Diary is Json {
  garden: Garden,
  seed: u32,
  is_cleared: Bool = true,
  year: Year,
  digs: List<Dig>,
  holes: List<Hole>,
  chalk: Chalk,
}

pub fn Diary.new(game: Game, take chalk: Chalk, is_cleared: Bool) -> Diary {
  claim result.has_ended() == (game.is_over() and is_cleared) and result.chalk == old chalk

  digs = game.trenches.map(it => Dig { kind: it.kind, line: it.line, week: it.week })
  Diary {
    garden: game.garden,
    seed: game.seed,
    is_cleared,
    year: game.year,
    digs,
    holes: game.holes,
    chalk,
  }
}

pub fn Diary.puzzle(self) -> Puzzle { Puzzle { garden: @garden, seed: @seed } }

pub fn Diary.is_untouched(self) -> Bool {
  @year == 0 and @digs.is_empty() and @holes.is_empty() and @chalk.marks.is_empty()
}

pub fn Diary.has_ended(self) -> Bool { @year == years_in_game and @is_cleared }

// An older diary says that the soil is cleared whatever its year, so `==` won't do.
pub fn Diary.tells_same_as(self, other: Diary) -> Bool {
  Diary { ..self, is_cleared: @has_ended() } == Diary { ..other, is_cleared: other.has_ended() }
}

// A game as far as it has been played, which is all that a page needs to take it up.
pub data Playthrough { game: Game, chalk: Chalk = Chalk(), has_ended: Bool = false }

// Fails if the rules refuse any of the digging.
pub fn Diary.play_back(self) -> Playthrough {
  var played = Game(@garden, @seed)
  loop {
    for dig in @digs {
      if dig.week == played.now() { played.dig_trench(dig.kind, dig.line, is_new: false) }
    }

    for hole in @holes {
      if hole.week == played.now() { played.dig_hole(hole.at) }
    }

    if played.year == @year {
      return Playthrough { game: played, chalk: @chalk, has_ended: @has_ended() }
    }

    played.pass_year()
  }
}
