// The player's guesses, which are chalked on the grass. They're kept apart from the Game, so they
// can't affect it.
import json { Json }
import ./gardens { is_in_sight }
import ./geometry { Line, Point }
import ./joints { Joint }
import ./network { Network }

// These are in centimeters.
const mark_length = 14
pub const brush_radius = 40
pub const near_enough = 18

// This is enough to scribble over the whole garden.
const most_marks = 4000

pub type Chalk { pub readonly marks: List<Line> }
  // The player can see every mark that they'll be judged by, in a window of any shape.
  claim every mark in @marks { is_in_sight(mark.middle()) }

pub Chalk is Json

pub fn Chalk.new() -> Chalk { Chalk { marks: [] } }

pub fn Chalk.has_run_out(self) -> Bool { @marks.size >= most_marks }

// Draws toward `to` in whole marks, and returns the place to go on from.
pub fn Chalk.draw(edit self, from: Point, to: Point) -> ignorable Point {
  stroke = Line(from, to)
  var at = from
  for distance in mark_length..=stroke.length() by mark_length {
    mark = Line(at, stroke.point_at(distance, stroke.length()))
    if not @has_run_out() and is_in_sight(mark.middle()) { @marks.push(mark) }
    at = mark.to
  }

  at
}

pub fn Chalk.brush_off(edit self, sweep: Line) {
  @marks.retain(mark => not sweep.passes_within(brush_radius, mark.middle()))
}

spec fn dot(a: Line, b: Line) -> Int {
  (a.to.x - a.from.x) * (b.to.x - b.from.x) + (a.to.y - a.from.y) * (b.to.y - b.from.y)
}

// The squared cosine of the angle between two lines is more than `part` out of `whole`.
pub spec fn are_aligned(a: Line, b: Line, part: Int, whole: Int) -> Bool {
  whole * dot(a, b) * dot(a, b)
    > part * a.from.distance_squared(a.to) * b.from.distance_squared(b.to)
}

proof fn is_within_45_if_within_30(a: Line, b: Line) {
  claim if are_aligned(a, b, 3, 4) { are_aligned(a, b, 1, 2) }
}

// The mark is within 18 cm of the joint, and within 30 degrees of any stem that leads to it.
pub spec fn should_find(mark: Line, joint: Joint) -> Bool {
  joint.at().distance_squared(mark.middle()) <= 18 * 18
    and (joint.link == :planted or are_aligned(mark, joint.stem, 3, 4))
}

// The mark is at 45 degrees or more to every runner near it, and away from where any was planted.
spec fn only_crosses(mark: Line, network: Network) -> Bool {
  every joint in network.joints {
    if joint.at().is_within(18, mark.middle()) {
      joint.link != :planted and not are_aligned(mark, joint.stem, 1, 2)
    }
  }
}

// A runner counts whether it's alive or dead. The mark's middle is worked out once by the caller,
// since a full map is compared with the joints millions of times.
fn finds(mark: Line, middle: Point, joint: Joint) -> Bool {
  proved require middle == mark.middle()
  claim result == should_find(mark, joint)
  claim if result and joint.link != :planted { are_aligned(mark, joint.stem, 1, 2) }

  proof is_within_45_if_within_30(mark, joint.stem)
  joint.at().is_within(near_enough, middle)
    and (joint.link == :planted or mark.lies_along(joint.stem))
}

pub data Guess { mark: Line, is_good: Bool }

pub fn Chalk.guesses(self, network: Network) -> List<Guess> {
  claim result.size == @marks.size
  claim every k, mark in @marks {
    result[k].mark == mark
      and result[k].is_good == (any joint in network.joints { should_find(mark, joint) })
  }

  claim every guess in result { not (guess.is_good and only_crosses(guess.mark, network)) }

  @marks.map(mark => {
    middle = mark.middle()
    Guess { mark, is_good: network.joints.any(joint => finds(mark, middle, joint)) }
  })
}

// `found` is the percentage of the network that was chalked, and `right` is the percentage of the
// guesses that were good. Each joint that's found is one good guess, and each patch of empty ground
// that's chalked is one bad one, so nothing is gained or lost by going over a place again.
pub data MapScore { found: Int, right: Int }

// Multiplying them means that neither one safe mark nor a scribble over everything does well.
pub fn MapScore.points(self) -> Int { @found * @right / 100 }

pub fn Chalk.score(self, network: Network) -> MapScore {
  spec good = network.joints.count(joint => @marks.any(mark => should_find(mark, joint)))
  claim network.joints.is_empty() or result.found == 100 * good / network.joints.size
  claim if every mark in @marks { only_crosses(mark, network) } {
    result == MapScore { found: 0, right: 0 }
  }

  placed = @marks.map(mark => (mark, mark.middle()))
  found = network.joints.count(joint => placed.any(((mark, middle)) => finds(mark, middle, joint)))
  bad_guesses = @guesses(network).filter(guess => not guess.is_good)
  bad = Set.of(bad_guesses.map(guess => patch_under(guess.mark))).size
  MapScore { found: percent(found, network.joints.size), right: percent(found, found + bad) }
}

fn patch_under(mark: Line) -> (Int, Int) {
  (mark.middle().x.floor_div(mark_length), mark.middle().y.floor_div(mark_length))
}

fn percent(part: Int, whole: Int) -> Int {
  if whole == 0 { 0 } else { 100 * part / whole }
}
