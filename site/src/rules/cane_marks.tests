import ./geometry { Line }
import ./samples { idle_game }

fn marks_at(marks: [CaneMark], x: Int, y: Int) -> List<(Int, State)> {
  marks.filter(mark => mark.at == Point(x, y)).map(mark => (mark.year, mark.state))
}

test "in year 8 every cane is numbered by its spring, even a mown one" {
  marks = marks_in(idle_game(each(7, 10)).grove.network, start_of(7))
  expect marks.size == 114 and marks.count(mark => mark.state is :mown | :new_next_door) == 26
  expect List.filled_by(9, year => marks.count(mark => mark.year == year))
    == [5, 7, 11, 7, 11, 15, 19, 20, 19]
  expect marks.all(mark => (mark.state is :new_shoot | :new_next_door) == (mark.year == 8))
  expect marks_at(marks, 680, 560) == [(0, :living)] and marks_at(marks, 500, 488) == [(1, :living)]
  expect marks_at(marks, 526, 133) == [(3, :living)]
  expect marks_at(marks, 1094, -192) == [(8, :new_next_door)]
}

test "a shoot is marked from the week it comes up, and is new until summer" {
  bamboo = idle_game(10).grove.network
  cane = bamboo.canes.first_where(it => it.at == Point(526, 133)) else panic("no cane is there")
  expect marks_at(marks_in(bamboo, cane.sprouted - 1), 526, 133).is_empty()
  for week in cane.sprouted..=106 {
    expect marks_at(marks_in(bamboo, week), 526, 133) == [(3, :new_shoot)]
  }

  expect marks_at(marks_in(bamboo, 107), 526, 133) == [(3, :living)]
}

test "the last turn's shoots are numbered 11, and the newest always come last" {
  marks = marks_in(idle_game(10).grove.network, start_of(10))
  expect marks.size == 194 and marks.count(mark => mark.year == 11) == 30
  expect marks_at(marks, 1150, 345) == [(11, :new_shoot)]
  expect marks == marks.sorted_by(mark => mark.year)
}

test "a cane is marked dead from the midwinter in which it starves" {
  var game = idle_game(1)
  game.dig_trench(:barrier, Line(Point(750, 350), Point(950, 350)))
  game.pass_year()
  (week, state) =
    each((52, State.new_shoot), (86, State.living), (87, State.dead), (104, State.dead))
  expect marks_at(marks_in(game.grove.network, week), 846, 235) == [(2, state)]
}

test "a mown shoot doesn't tell that its runner has starved" {
  var bamboo = Network([])
  bamboo.sprout(bamboo.plant(Point(-50, 500), 30, 0), 45)
  bamboo.settle(0, 0, 5, 87)
  expect not bamboo.is_alive(0) and marks_at(marks_in(bamboo, 104), -50, 500) == [(2, :mown)]
}

test "pointing finds the marks that are there, with the newest first" {
  marks = [
    CaneMark { at: Point(0, 0), year: 2, state: :dead },
    CaneMark { at: Point(10, 0), year: 5, state: :living },
  ]

  years = [5, -15, 38, 39].map(x => marks_under(marks, Point(x, 0)).map(mark => mark.year))
  expect years == [[5, 2], [2], [5], []]
}
