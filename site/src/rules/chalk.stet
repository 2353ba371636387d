// The player's guesses, which are chalked on the grass. They're kept apart from the Game, so they
// can't affect it.
import json { Json }
import ./gardens { is_in_sight }
import ./geometry { Line, Point }
import ./network { Network }

// These are in centimeters.
const mark_length = 14
pub const brush_radius = 40
const near_enough = 18

// This is enough to scribble over the whole garden.
const most_marks = 4000

pub type Chalk { pub readonly marks: List<Line> }
  // The player can see every mark that they'll be judged by, in a window of any shape.
  claim every mark in @marks { is_in_sight(mark.middle()) }

pub Chalk is Json

pub fn Chalk.new() -> Chalk { Chalk { marks: [] } }

pub fn Chalk.has_run_out(self) -> Bool { @marks.size >= most_marks }

// Draws toward `to` in whole marks, and returns the place to go on from.
pub fn Chalk.draw(edit self, from: Point, to: Point) -> ignorable Point {
  stroke = Line(from, to)
  var at = from
  for distance in mark_length..=stroke.length() by mark_length {
    mark = Line(at, stroke.point_at(distance, stroke.length()))
    if not @has_run_out() and is_in_sight(mark.middle()) { @marks.push(mark) }
    at = mark.to
  }

  at
}

pub fn Chalk.brush_off(edit self, sweep: Line) {
  @marks.retain(mark => not sweep.passes_within(brush_radius, mark.middle()))
}

// A runner counts whether it's alive or dead.
fn is_over_runner(mark: Line, network: Network) -> Bool {
  middle = mark.middle()
  network.joints.any(joint => joint.at().is_within(near_enough, middle))
}

pub data Guess { mark: Line, is_right: Bool }

pub fn Chalk.guesses(self, network: Network) -> List<Guess> {
  @marks.map(mark => Guess { mark, is_right: is_over_runner(mark, network) })
}

// `found` is the percentage of the network that was chalked, and `right` is the percentage of the
// guesses that were good. Each joint that's found is one good guess, and each patch of empty ground
// that's chalked is one bad one, so nothing is gained or lost by going over a place again.
pub data MapScore { found: Int, right: Int }

// Multiplying them means that neither one safe mark nor a scribble over everything does well.
pub fn MapScore.points(self) -> Int { @found * @right / 100 }

pub fn Chalk.score(self, network: Network) -> MapScore {
  middles = @marks.map(mark => mark.middle())
  found = network.joints.count(joint => middles.any(at => joint.at().is_within(near_enough, at)))
  wrong = Set.of(@marks.filter(mark => not is_over_runner(mark, network)).map(patch_under)).size
  MapScore { found: percent(found, network.joints.size), right: percent(found, found + wrong) }
}

fn patch_under(mark: Line) -> (Int, Int) {
  (mark.middle().x.floor_div(mark_length), mark.middle().y.floor_div(mark_length))
}

fn percent(part: Int, whole: Int) -> Int {
  if whole == 0 { 0 } else { 100 * part / whole }
}
