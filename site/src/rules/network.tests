import ./starch { Store }

// A runner goes east from the origin through joints 1 to 4, and joint 5 branches south from 2.
fn forked(grams_left: Size) -> Network {
  var network = Network([])
  _ = network.plant(Point(0, 0), grams_left + 5 * joint_cost, 0)
  for id in 0..4 { _ = network.extend(id, Point(20 * id + 20, 0), 1) }
  _ = network.extend(2, Point(40, 20), 2)
  network
}

fn north_to_south(x: Int) -> Line { Line(Point(x, -50), Point(x, 50)) }

fn Network.grams(self) -> List<Int> { @stores.pieces.map(store => Int(store.grams)) }

test "a cut gives the far side, with its branches, its share of the starch" {
  var network = forked(100)
  network.cut_along(north_to_south(30), 5)
  expect network.joints.map(joint => joint.piece) == [0, 0, 1, 1, 1, 1]
  expect network.grams() == [34, 66]

  network.cut_along(north_to_south(50), 6)
  expect network.joints.map(joint => joint.piece) == [0, 0, 1, 2, 2, 1]
  expect network.grams() == [34, 33, 33]
}

test "where one trench cuts a piece twice, both fractions of a gram stay behind" {
  var network = forked(11)
  network.cut_along(Line(Point(55, -5), Point(35, 15)), 5)
  expect network.joints.map(joint => joint.piece) == [0, 0, 0, 1, 1, 2]
  expect network.grams() == [7, 3, 1]
}

test "a trench along a runner gives equal lengths of it equal shares" {
  var network = forked(11)
  network.cut_along(Line(Point(10, 0), Point(70, 0)), 5)
  expect network.joints.map(joint => joint.piece) == [0, 1, 2, 3, 4, 5]
  expect network.grams() == [6, 1, 1, 1, 1, 1]
}

test "a runner can cross an old spade cut, but not a barrier" {
  var network = forked(100)
  network.cut_along(north_to_south(90), 5)
  expect network.extend(4, Point(100, 0), 6) == 6

  network.bury(north_to_south(90), 7)
  expect network.joints[6].link == :cut(4, 7)
  expect network.extend(4, Point(100, 5), 8) is none
  expect network.extend(4, Point(90, 5), 8) is none
  expect network.extend(4, Point(89, 5), 8) == 7
}

test "a severed piece can't draw on the rest for a cane" {
  var network = forked(60)
  network.cut_along(north_to_south(50), 5)
  network.sprout(4, 6)
  network.sprout(5, 6)
  expect network.canes == [Cane { at: Point(40, 20), joint: 5, sprouted: 6 }]
  expect network.grams() == [10, 20]
}

type Near = Int where -6 <= it <= 6
type Step = grow(u8, Near, Near) | cut(Near, Near, Near, Near) | bury(Near, Near, Near, Near)

fn Network.oldest_connected_to(self, id: JointId) -> JointId {
  if @joints[id].link is :joined(parent) { @oldest_connected_to(parent) } else { id }
}

test "pieces are what walking along the stems finds" (steps: List<Step>) {
  var network = Network([])
  _ = network.plant(Point(0, 0), 10_007, 0)
  for step in steps {
    match step {
      :grow(pick, x, y) => _ = network.extend(pick % network.joints.size, Point(x, y), 1)
      :cut(a, b, c, d) => network.cut_along(Line(Point(a, b), Point(c, d)), 1)
      :bury(a, b, c, d) => network.bury(Line(Point(a, b), Point(c, d)), 1)
    }
  }

  expect network.grams().sum() == 10_007 - (network.joints.size - 1) * joint_cost
  for a, first in network.joints {
    for b, second in network.joints {
      is_connected = network.oldest_connected_to(a) == network.oldest_connected_to(b)
      expect (first.piece == second.piece) == is_connected
    }
  }
}

fn Network.connected_to(self, oldest: JointId) -> Int {
  List.filled_by(@joints.size, id => @oldest_connected_to(id)).count(it => it == oldest)
}

// A slow model, which ignores how the new pieces are numbered. It gives the store of each piece
// after a trench, by that piece's oldest joint.
fn fair_shares(before: Network, after: Network) -> Map<JointId, Store> {
  var shares = Map<JointId, Store>()
  for id, joint in before.joints {
    (oldest, store) = (before.oldest_connected_to(id), before.stores.pieces[joint.piece])
    if id == oldest {
      shares[id] = store
    } else if after.oldest_connected_to(id) == id {
      grams = store.grams * after.connected_to(id) / before.connected_to(oldest)
      shares[id] = Store { ..store, grams }
      shares.get_or_insert(oldest, store).grams -= grams
    }
  }

  shares
}

test "trenches through a tangle of three plants share out the starch as the model does" (
  grams: (u8, u8),
  stems: [(u8, Near, Near); 24],
  trenches: [(Bool, Near, Near, Near, Near); 3],
) {
  var network = Network([])
  for extra in [grams.0, grams.1, 0] {
    _ = network.plant(Point(0, 0), stems.size * joint_cost + extra, 0)
  }

  for (pick, x, y) in stems {
    _ = network.extend(pick % network.joints.size, Point(x, y), 1)
  }

  network.settle(2, 0, 1000, 35)

  for (is_barrier, a, b, c, d) in trenches {
    (before, line) = (copy network, Line(Point(a, b), Point(c, d)))
    if is_barrier { network.bury(line, 52) } else { network.cut_along(line, 52) }
    shares = fair_shares(before, network)
    expect network.stores.pieces.size == shares.size
    for id, share in shares {
      expect network.stores.pieces[network.joints[id].piece] == share
    }
  }
}
