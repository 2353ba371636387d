import ./geometry { Point }

type Near = Int where -70 <= it <= 70
type Move = trench(TrenchKind, Near, Near, Near, Near) | hole(Near, Near) | chalk(Near) | wait

test "any game comes back from its diary just as it was" (seed: u32, moves: [Move; 24]) {
  var played = Game(Garden.all[seed % 4], seed), drawn = Chalk()
  Point { x, y } = played.garden.plantings()[0]
  for move in moves {
    {
      match move {
        :trench(kind, a, b, c, d) =>
          _ = played.dig_trench(kind, Line(Point(x + a, y + b), Point(x + c, y + d)))
        :hole(a, b) => played.dig_hole(Point(x + a, y + b))
        :chalk(a) => _ = drawn.draw(Point(x, y), Point(x + a, y))
        :wait => played.pass_year()
      }
    } catch _ {
      continue
    }
  }

  diary = json.decode<Diary>(json.encode(Diary(played, drawn, false)))
  Playthrough { game: back, chalk, has_ended } = diary.play_back()
  expect (back.year, back.trenches, back.holes) == (played.year, played.trenches, played.holes)
  expect back.grove.network == played.grove.network and chalk == drawn and not has_ended
  expect back.grove.after(back.year).network == played.grove.after(played.year).network
}
