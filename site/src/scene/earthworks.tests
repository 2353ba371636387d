import ../rules/geometry { Point }
import ../rules/samples { idle_game, idle_to_the_end }

// In the third spring, which is week 104, the player digs a hole, a cut and a barrier.
fn dug_garden() -> Game {
  var played = idle_game(2)
  played.dig_hole(Point(900, 800))
  played.dig_trench(:cut, Line(Point(605, 520), Point(755, 520)))
  played.dig_trench(:barrier, Line(Point(605, 640), Point(755, 640)))
  idle_to_the_end(edit played)
  played
}

fn in_week(week: Int) -> Weather { Weather(0, F32(week), 0.01, 0) }

fn is_open(open: [Dab], x: Int, y: Int) -> Bool {
  open.any(opening => opening.distance_to(in_meters(Point(x, y))) < 0)
}

test "the ground is open within 48 cm of a hole and 30 cm of a fresh cut, and nowhere else" {
  open = openings(dug_garden(), in_week(104))

  // No point of this grid is exactly on a rim.
  for x in -229..1530 by 2 {
    for y in -229..1000 by 2 {
      is_in_hole = (x - 900).pow(2) + (y - 800).pow(2) < 48 * 48
      is_in_cut = (x - x.clamp(605, 755)).pow(2) + (y - 520).pow(2) < 30 * 30
      expect is_open(open, x, y) == (is_in_hole or is_in_cut)
    }
  }
}

test "a hole stays as it was dug, and a cut narrows until it closes in twelve weeks" {
  played = dug_garden()
  for week in -104..=520 {
    open = openings(played, in_week(week))
    expect open.size == if week < 104 { 0 } else if week < 116 { 2 } else { 1 }
    expect is_open(open, 947, 800) == (week >= 104) and not is_open(open, 949, 800)
    expect is_open(open, 680, 520) == (104 <= week < 116)
    expect is_open(open, 680, 534) == (104 <= week <= 110) and not is_open(open, 680, 551)
  }
}

test "the replay shows no digging before its spring, and all of it from then on" {
  played = dug_garden()
  struck = played.trenches.sum(trench => Int(trench.struck.size))
  expect struck > 0
  for week in [-104, 0, 103, 104, 520] {
    (weather, is_dug) = (in_week(week), week >= 104)
    expect turned_earth(played, weather).is_empty() != is_dug
    expect barriers(played, weather).size == if is_dug { 2 } else { 0 }
    expect barriers(played, weather).all(lip => lip.from == in_meters(Point(605, 640)))
    expect crosses(played, weather).size == if is_dug { 2 * struck } else { 0 }
  }
}
