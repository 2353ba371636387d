// One game: ten springs in which the player may dig, with a year of growth after each.
import json { Json }
import ./accounts { each_pays_its_way, is_in_season }
import ./bands { Band }
import ./calendar { Week, start_of, years_in_game }
import ./gardens { Garden, depth, keep_inside, width }
import ./geometry { Line, Point }
import ./grove { Grove }
import ./joints { JointId }
import ./sights { Sight }

// These are in centimeters.
pub const shortest_trench = 25
pub const longest_cut = 150
pub const hole_radius = 48
pub const cut_radius = 30

pub const holes_allowed = 10

// How many years have passed.
pub type Year = Int where 0 <= it <= years_in_game

pub type TrenchKind = barrier | cut
TrenchKind is Json

// `struck` has the places where it went through a living runner, and `grams_severed` is the starch
// that went with the cut ends. `sight` is what a spade cut showed, just after it was dug.
pub data Trench {
  kind: TrenchKind,
  line: Line,
  week: Week,
  struck: List<Point>,
  grams_severed: Int,
  sight: Sight?,
}

// A hole uncovers the runners in it, and harms none of them.
pub data Hole is Json { at: Point, week: Week }

pub type Refusal = game_over | not_your_garden | hard_ground | too_short | none_left

pub type Game {
  pub readonly garden: Garden,
  pub readonly seed: u32,
  pub readonly grove: Grove,
  pub readonly year: Year = 0,
  pub readonly trenches: List<Trench> = [],
  pub readonly holes: List<Hole> = [],
}
  // The player never gets more than the garden allows.
  claim @trenches.sum(barrier_used) <= @garden.barrier
  claim @trenches.count(trench => trench.kind == :cut) <= @garden.cuts
  claim every trench in @trenches {
    trench.kind == :barrier or trench.line.length() <= longest_cut
  }
  claim @holes.size <= holes_allowed
  // Each barrier that the player has buried is one of the walls that no runner crosses.
  claim every trench in @trenches { trench.kind == :cut or @grove.network.walls.has(trench.line) }
  // A spade cut shows the ground within 30 cm of it as it was then, and a barrier shows none.
  claim every trench in @trenches {
    if trench.sight is some(sight) {
      trench.kind == :cut
        and sight.opening == Band { line: trench.line, reach: 30 }
        and sight.week == trench.week
    } else {
      trench.kind == :barrier
    }
  }

fn barrier_used(trench: Trench) -> Int {
  if trench.kind == :barrier { trench.line.length() } else { 0 }
}

pub fn Game.new(garden: Garden, seed: u32) -> Game {
  claim result.garden == garden and result.seed == seed and result.year == 0
  claim result.trenches.is_empty() and result.holes.is_empty()
  claim result.grove.network.walls == garden.walls()

  Game { garden, seed, grove: Grove(garden, seed) }
}

pub fn Game.is_over(self) -> Bool { @year == years_in_game }
pub fn Game.now(self) -> Week { start_of(@year) }
pub fn Game.barrier_left(self) -> Int { @garden.barrier - @trenches.sum(barrier_used) }

pub fn Game.cuts_left(self) -> Int {
  @garden.cuts - @trenches.count(trench => trench.kind == :cut)
}

pub fn Game.holes_left(self) -> Int { holes_allowed - @holes.size }

// The longest trench of this kind that the player could dig now.
pub fn Game.reach_of(self, kind: TrenchKind) -> Int {
  match kind {
    :barrier => @barrier_left()
    :cut => if @cuts_left() > 0 { longest_cut } else { 0 }
  }
}

// The player may dig for ten years, on their own side of the fence, and not wholly in an obstacle.
pub spec fn Game.may_dig(self, line: Line) -> Bool {
  @year < 10
    and (every end in [line.from, line.to] { 0 <= end.x <= width and 0 <= end.y <= depth })
    and not @garden.obstacles().any(it => it.covers(line.from) and it.covers(line.to))
}

pub spec fn Game.can_afford(self, kind: TrenchKind, length: Int) -> Bool {
  match kind {
    :barrier => @trenches.sum(barrier_used) + length <= @garden.barrier
    :cut => length <= longest_cut and @trenches.count(trench => trench.kind == :cut) < @garden.cuts
  }
}

fn Game.check_ground(self, line: Line) {
  if @is_over() { fail Refusal.game_over }
  if line != Line(keep_inside(line.from), keep_inside(line.to)) { fail Refusal.not_your_garden }
  if @garden.obstacles().any(obstacle => obstacle.covers(line.from) and obstacle.covers(line.to)) {
    fail Refusal.hard_ground
  }
}

pub fn Game.check_trench(self, kind: TrenchKind, line: Line, is_new: Bool = true) {
  @check_ground(line)
  if is_new and @garden.obstructs(line) { fail Refusal.hard_ground }
  if @reach_of(kind) < max(line.length(), shortest_trench) { fail Refusal.none_left }
  if line.length() < shortest_trench { fail Refusal.too_short }
}

// A trench from a saved game isn't new, and may date from when they could go through obstacles.
pub fn Game.dig_trench(
  edit self,
  kind: TrenchKind,
  line: Line,
  is_new: Bool = true,
) -> ignorable Trench {
  spec is_allowed = (old self).may_dig(line) and (old self).can_afford(kind, line.length())
  spec is_blocked = is_new and (old @garden).obstructs(line)
  claim succeeds == (is_allowed and not is_blocked and line.length() >= shortest_trench)
  claim fails or not is_new or every obstacle in @garden.obstacles() {
    every i: Int, n: Int { not obstacle.is_deep_at(line, i, n) }
  }

  claim if succeeds { result.kind == kind and result.line == line }
  claim if succeeds { result.week == start_of(old @year) }
  claim if succeeds { @trenches == old @trenches + [result] } else { identical(self, old self) }
  claim identical(self, Game { ..old self, grove: @grove, trenches: @trenches })
  claim @grove.network.stores.total() == old @grove.network.stores.total()
  claim if succeeds {
    @grove.network.is_cut_from(old @grove.network, line, result.week)
  }

  // Only a barrier makes a wall, so runners can grow back through a cut.
  claim if succeeds and kind == :barrier {
    @grove.network.walls == old @grove.network.walls + [line]
  } else {
    @grove.network.walls == old @grove.network.walls
  }

  @check_trench(kind, line, is_new)

  (struck, pieces_before) = (@runners_across(line), @grove.network.stores.pieces.size)
  match kind {
    :barrier => @grove.bury(line, @now())
    :cut => @grove.cut_along(line, @now())
  }

  grams_severed = @grove.network.stores.pieces[pieces_before..].sum(store => Int(store.grams))
  opening = Band { line, reach: cut_radius }
  sight: Sight? = if kind == :cut { Sight(@grove.network, opening, @now()) } else { none }
  trench = Trench { kind, line, week: @now(), struck, grams_severed, sight }
  @trenches.push(trench)
  trench
}

// A line through a joint cuts every stem that meets there, but strikes the runner only once.
fn Game.runners_across(self, line: Line) -> List<Point> {
  var places = List<Point>(), counted = Set<JointId>()
  for id, joint in @grove.network.joints {
    if joint.link is :joined(parent) and joint.crosses(line) and @grove.network.is_alive(id) {
      is_at_parent = line.touches(Line(joint.stem.from, joint.stem.from))
      if not (is_at_parent and counted.has(parent)) {
        places.push(line.nearest_to(joint.stem.middle()))
      }

      counted.add(id)
      if is_at_parent { counted.add(parent) }
    }
  }

  places
}

pub fn Game.dig_hole(edit self, at: Point) {
  claim succeeds == ((old self).may_dig(Line(at, at)) and old @holes.size < holes_allowed)

  // Looking changes nothing underground.
  claim identical(self, Game { ..old self, holes: @holes })
  claim if succeeds {
    @holes == old @holes + [Hole { at, week: start_of(@year) }]
  } else {
    @holes == old @holes
  }

  @check_ground(Line(at, at))
  if @holes_left() == 0 { fail Refusal.none_left }
  @holes.push(Hole { at, week: @now() })
}

pub fn Game.pass_year(edit self) {
  // What grows depends on the bamboo and the date alone, and not on what has been uncovered.
  claim old @is_over() or identical(@grove, (old @grove).after(old @year))
  claim old @is_over() or each_pays_its_way(old @grove.network, @grove.network, old @year)
  claim old @is_over() or is_in_season(old @grove.network, @grove.network, old @year)
  claim @grove.network.walls == old @grove.network.walls
  claim identical(self, Game { ..old self, grove: @grove, year: @year })
  claim if old @is_over() { identical(self, old self) }
  claim @year == min(old @year + 1, 10)

  if @is_over() { return }
  @grove = @grove.after(@year)
  @year += 1
}

// This doesn't go by `Joint.crosses`, as the digging does, so that a slip there would show.
pub proof fn no_runner_crosses_a_barrier(game: Game) {
  claim every trench in game.trenches {
    trench.kind == :cut or every joint in game.grove.network.joints {
      joint.link is not :joined(_) or not joint.stem.touches(trench.line)
    }
  }
}
