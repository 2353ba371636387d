fn after_ten_years(take grove: Grove) -> Network {
  for year in 0..calendar.years_in_game { grove.grow(year) }
  grove.network
}

fn Network.trespassers(self) -> Int { @canes.count(cane => neighbor_at(cane.at) is not none) }

test "left alone, the bamboo starts at home, never starves, and overruns the neighbors" {
  grove = Grove(Garden.all[each(0..Garden.all.size)], u32(each(1..6)))
  expect grove.network.trespassers() == 0 and grove.network.canes.size >= 6

  grown = after_ten_years(grove)
  expect grown.stores.pieces.all(store => store.starved is none)
  expect grown.trespassers() > 25
  expect grown.joints.all(joint => is_in_sight(joint.at()))
}

test "runners grow only in summer, and branch, and shoots come up only in spring" {
  grown = after_ten_years(Grove(:pond, 1))
  expect grown.joints[1..].all(joint => running_weeks.has(joint.grown.floor_mod(52)))
  expect grown.canes[1..].all(cane => 44 <= cane.sprouted.floor_mod(52) <= 48)
  expect Set.of(grown.joints.map(joint => joint.link)).size < grown.joints.size - 30
}

test "a ring of barrier holds the bamboo in, and it lives on inside" (seed: u32) {
  var grove = Grove { network: Network([]), tips: [], rng: random.new(seed) }
  grove.plant(Point(600, 500), 1, -104)
  corners = [Point(450, 500), Point(600, 350), Point(750, 500), Point(600, 650)]
  for k, corner in corners { grove.bury(Line(corner, corners[(k + 1) % 4]), 0) }

  grown = after_ten_years(grove)
  expect grown.joints.all(joint => (joint.at().x - 600).abs() + (joint.at().y - 500).abs() < 150)
  expect grown.joints.size > 20 and grown.is_alive(0)
}

test "a piece that has starved never grows or shoots again" {
  var grove = Grove(:pond, u32(each(1..6)))
  for x in 400..1000 by 60 { grove.cut_along(Line(Point(x, 0), Point(x, 1000)), 0) }

  grown = after_ten_years(grove)
  expect grown.stores.pieces.any(store => store.starved is not none)
  for id, joint in grown.joints {
    if grown.death_of(id) is some(death) {
      expect joint.grown < death
      expect grown.canes.all(cane => cane.joint != id or cane.sprouted < death)
    }
  }
}

// This grove is free to spend its starch. Where more is stored, a runner lasts longer.
test "by the pond, a runner that's severed past its last shoot starves within three winters" {
  var grove = Grove(:pond, u32(each(1..4)))
  year = each(0, 2, 6)
  for past in 0..year { grove.grow(past) }
  for x in 50..1300 by 200 {
    grove.cut_along(Line(Point(x, 0), Point(x, 1000)), start_of(year))
  }

  fed = Set.of(grove.network.canes.map(cane => grove.network.joints[cane.joint].piece))
  stores = grove.after(year).after(year + 1).after(year + 2).network.stores.pieces
  expect fed.size < stores.size
  for piece, store in stores { expect fed.has(piece) or store.starved is not none }
}
