// The bamboo's year: buds wake, runners run, the weak pieces starve, and shoots come up. Nothing
// here knows what the player has uncovered or guessed.
import random
import ./accounts { each_pays_its_way, is_in_season, is_paid_for, ran_between, shot_between }
import ./calendar { Week, midwinter, running_weeks, start_of, weeks_in_year }
import ./gardens { Garden, fences, is_in_sight, neighbor_at }
import ./geometry { Line, Point }
import ./joints { JointId }
import ./network { Network, cane_cost, joint_cost }
import ./tips { Tip, full_turn, heading_of, stride_from }
import ./upkeep { joint_upkeep, overwinter, spare_starch }

const nursery_starch = 640
const first_runners = 6

// These are in joints.
const shortest_runner = 20
const longest_runner = 48

// A piece only grows a joint that it can also keep through the winter.
const joint_budget = joint_cost + joint_upkeep
const summer_budget = joint_budget * running_weeks.size

// A joint's bud can become a runner or a cane for this long.
const bud_life = 3 * weeks_in_year
const branching_chance = 0.1
const waking_chance = 0.07
const shooting_chance = 0.22

// These are in centimeters.
const cane_spacing = 56
const fence_clearance = 12
const crowding_reach = 36

// A tip stops where it has this many joints within reach.
const crowd = 8

pub type Grove { pub readonly network: Network, tips: List<Tip>, rng: random.Rng }

// The grove as it stands on the player's first turn.
pub fn Grove.new(garden: Garden, seed: u32) -> Grove {
  var grove = Grove { network: Network(garden.walls()), tips: [], rng: random.new(seed) }
  plantings = garden.plantings()
  for at in plantings {
    grove.plant(at, plantings.size, start_of(-garden.head_start - 2))
  }

  for year in -garden.head_start..0 { grove.grow(year) }
  grove
}

// Several plantings share out the runners that one would have had.
fn Grove.plant(edit self, at: Point, plantings: Int, week: Week) {
  joint = @network.plant(at, nursery_starch, week)
  @network.sprout(joint, week + 1)
  (runners, first_aim) = (first_runners / plantings, @rng.below(full_turn))
  for k in 0..runners {
    @tips.push(@new_tip(joint, first_aim + k * full_turn / runners + @rng.between(-3, 3)))
  }
}

fn Grove.new_tip(edit self, joint: JointId, aim: Int) -> Tip {
  Tip { joint, aim, heading: aim, joints_left: @rng.between(shortest_runner, longest_runner) }
}

pub fn Grove.cut_along(edit self, line: Line, week: Week) { @network.cut_along(line, week) }

pub fn Grove.bury(edit self, barrier: Line, week: Week) { @network.bury(barrier, week) }

// The grove at the end of this year.
pub fn Grove.after(take self, year: Int) -> Grove {
  claim each_pays_its_way(old @network, result.network, year)
  claim is_in_season(old @network, result.network, year)

  @grow(year)
  self
}

fn Grove.grow(edit self, year: Int) {
  claim @network.walls == old @network.walls
  claim each_pays_its_way(old @network, @network, year)
  claim is_in_season(old @network, @network, year)

  start = start_of(year)
  var running = @fund_runners(start)
  for week in running_weeks {
    for tip in replace(edit running, []) {
      invariant is_paid_for(old @network, @network) and @network.canes == old @network.canes
      invariant ran_between(old @network, @network, start + 4, start + 19)

      if @advance(tip, start + week) is some(moved) { running.push(moved) }
    }
  }

  @tips = running + @tips
  overwinter(edit @network, start + midwinter)
  @tips.retain(tip => @network.is_alive(tip.joint))
  @send_up_shoots(start)
}

// Takes out the tips that will run this summer, and leaves the rest dormant. A piece pays for its
// oldest runners first, and wakes new buds with whatever is left.
fn Grove.fund_runners(edit self, year_start: Week) -> List<Tip> {
  var spare = spare_starch(@network, year_start + midwinter), running = List<Tip>()
  for tip in replace(edit @tips, []) {
    if @set_aside(edit spare, tip.joint, summer_budget) {
      running.push(tip)
    } else {
      @tips.push(tip)
    }
  }

  for id in @buds(year_start) {
    is_waking = @rng.chance(waking_chance) and not @is_crowded(@network.joints[id].at())
    if is_waking and @set_aside(edit spare, id, summer_budget) { running.push(@branch(id)) }
  }

  running
}

// Takes grams from what a joint's piece has to spare, or returns false if it hasn't that many.
fn Grove.set_aside(self, edit spare: List<Int>, id: JointId, grams: Int) -> Bool {
  piece = @network.joints[id].piece
  if spare[piece] < grams { return false }
  spare[piece] -= grams
  true
}

// The living joints that are young enough to have a bud, in a random order.
fn Grove.buds(edit self, now: Week) -> List<JointId> {
  var buds = List<JointId>()
  for id, joint in @network.joints {
    if now - joint.grown < bud_life and @network.is_alive(id) { buds.push(id) }
  }

  @rng.shuffle(edit buds)
  buds
}

// A branch leaves on either side, pointing forward and outward.
fn Grove.branch(edit self, joint: JointId) -> Tip {
  side = if @rng.chance(0.5) { 1 } else { -1 }
  @new_tip(joint, heading_of(@network.joints[joint].stem) + side * @rng.between(6, 11))
}

fn Grove.is_crowded(self, at: Point) -> Bool {
  @network.joints.count(joint => joint.at().is_within(crowding_reach, at)) >= crowd
}

// Grows one joint. Returns none if the tip is stuck, crowded or spent, or at the edge of the map.
fn Grove.advance(edit self, take tip: Tip, week: Week) -> Tip? {
  claim is_paid_for(old @network, @network) and @network.canes == old @network.canes
  claim ran_between(old @network, @network, week, week)

  from = @network.joints[tip.joint].at()
  heading = try tip.steer(from, @network.walls)
  to = stride_from(from, heading).to
  if not is_in_sight(to) { return none }
  joint = try @network.extend(tip.joint, to, week)
  if @is_crowded(to) { return none }

  if @rng.chance(branching_chance) { @tips.push(@branch(joint)) }
  tip.move_to(joint, heading, @rng.between(-1, 1))
  if tip.joints_left > 0 { tip } else { none }
}

// A piece puts up to a third of what it can spare into shoots, and keeps the rest for running.
fn Grove.send_up_shoots(edit self, year_start: Week) {
  claim is_paid_for(old @network, @network) and @network.joints == old @network.joints
  claim shot_between(old @network, @network, year_start + 44, year_start + 48)

  spring = year_start + calendar.first_shooting_week
  next_winter = year_start + weeks_in_year + midwinter
  var spare = spare_starch(@network, next_winter).map(grams => grams / 3)
  for id in @buds(spring) {
    invariant is_paid_for(old @network, @network) and @network.joints == old @network.joints

    if not @rng.chance(shooting_chance) { continue }
    if not @has_room_for_cane(@network.joints[id].at(), spring) { continue }
    if not @set_aside(edit spare, id, cane_cost) { continue }
    @network.sprout(id, spring + @rng.below(calendar.shooting_weeks))
  }
}

fn Grove.has_room_for_cane(self, at: Point, spring: Week) -> Bool {
  if fences.any(fence => fence.passes_within(fence_clearance, at)) { return false }

  not @network.canes.any(cane => {
    is_mown = neighbor_at(cane.at) is not none and cane.sprouted < spring
    cane.at.is_within(cane_spacing, at) and @network.is_alive(cane.joint) and not is_mown
  })
}
