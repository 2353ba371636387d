import test_tabs { TestColor }
import ../helpers { color, is_green, is_pale, look, open_garden, pass_years, use_tool }
import ../rules/game { Game, TrenchKind }
import ../rules/geometry { Line, Point }
import ../rules/samples { idle_game }
import ./canes { stalks_of }
import ./earthworks { barriers, crosses, turned_earth }

test "a stem is drawn from when it grows until it's cut, so never across a barrier" {
  var bamboo = Network([])
  _ = bamboo.extend(bamboo.plant(Point(0, 0), 10, 0), Point(100, 0), 4)
  bamboo.bury(Line(Point(50, -50), Point(50, 50)), 52)
  is_drawn = [4, 5, 7, 51, 52].map(week => {
    drawn = dabs_of(bamboo, Weather(0, F32(week), 0.01, 1))
    drawn.any(dab => dab.distance_to(in_meters(Point(50, 0))) < 0)
  })

  expect is_drawn == [false, false, true, true, false]
}

test "a runner that grew back over a severed one counts as severed only from its own cut" {
  var bamboo = Network([])
  mother = bamboo.plant(Point(0, 0), 100, 0)
  _ = bamboo.extend(mother, Point(20, 0), 4)
  bamboo.cut_along(Line(Point(10, -50), Point(10, 50)), 52)
  _ = bamboo.extend(mother, Point(20, 0), 56)
  _ = bamboo.extend(2, Point(40, 0), 59)
  bamboo.cut_along(Line(Point(30, -50), Point(30, 50)), 104)

  expect severed_by(bamboo, 51) == [false, false, false, false]
  expect severed_by(bamboo, 103) == [false, true, false, false]
  expect severed_by(bamboo, 104) == [false, true, false, true]
}

test "only clear soil shows that a living runner has been cut off" {
  var bamboo = Network([])
  _ = bamboo.extend(bamboo.plant(Point(0, 0), 100, 0), Point(20, 0), 4)
  whole = copy bamboo
  bamboo.cut_along(Line(Point(10, -50), Point(10, 50)), 52)
  weather = Weather(0, 60, 0.01, F32(each(0, 1)))
  looks_the_same = dabs_of(bamboo, weather).last() == dabs_of(whole, weather).last()
  expect looks_the_same == (weather.clarity == 0)
}

test "the replay shows each spring as it was, whatever was dug, grew or died later" {
  var played = idle_game(1), springs: List<Game> = [idle_game(0)]

  // The first of these trenches starves a cane.
  for year in 1..10 {
    (kind, y) = (if year % 2 == 1 { TrenchKind.cut } else { :barrier }, 585 - 35 * year)
    played.dig_trench(kind, Line(Point(800, y), Point(940, y)))
    played.dig_hole(Point(600, y))
    springs.push(played)
    played.pass_year()
  }

  bamboo = played.grove.network
  expect bamboo.canes.any(cane => not bamboo.is_alive(cane.joint))
  for then in springs {
    weather = Weather(0, F32(then.now()), 0.01, 1)
    expect dabs_of(bamboo, weather) == dabs_of(then.grove.network, weather)
    expect stalks_of(bamboo, weather) == stalks_of(then.grove.network, weather)
    expect turned_earth(played, weather) == turned_earth(then, weather)
    expect barriers(played, weather) == barriers(then, weather)
    expect crosses(played, weather) == crosses(then, weather)
  }
}

// The clouds drift a little between one look and the next.
fn look_alike(a: TestColor, b: TestColor) -> Bool {
  (a.r - b.r).abs() <= 3 and (a.g - b.g).abs() <= 3 and (a.b - b.b).abs() <= 3
}

test "a runner shows only inside a hole, or a cut that hasn't yet closed" with test_tabs {
  set_time_limit(10m)
  (in_hole, past_rim, in_cut) = (Point(792, 792), Point(786, 771), Point(922, 558))
  under_lawn = [Point(780, 750), Point(878, 556), Point(435, 474), Point(584, 320), Point(861, 687)]
  places = idle_game(0).grove.network.joints.map(joint => joint.at())
  expect [in_hole, past_rim, in_cut].all(at => places.has(at))
  expect under_lawn.all(at => places.has(at))

  tab = open_garden()
  look(tab)
  lawn = under_lawn.map(at => color(tab, at))
  expect lawn.all(is_green)

  // The cut lies beside its runner, so it doesn't harm it.
  use_tool(tab, "Trowel", Point(806, 821), Point(806, 821))
  use_tool(tab, "Spade", Point(922, 580), Point(1050, 580))
  look(tab)
  expect is_pale(color(tab, in_hole)) and is_pale(color(tab, in_cut))
  expect not is_pale(color(tab, past_rim))
  for k, at in under_lawn { expect look_alike(color(tab, at), lawn[k]) }

  pass_years(tab, 1)
  look(tab)
  expect is_pale(color(tab, in_hole)) and not is_pale(color(tab, past_rim))
  expect is_green(color(tab, in_cut))
}
