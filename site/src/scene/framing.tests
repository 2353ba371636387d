test "the whole garden is in the middle of a wide picture, and of a tall one" {
  expect ground_at(vec2(1000, 335), vec2(2000, 670)) == Point(650, 440)
  expect ground_at(vec2(1000, 0), vec2(2000, 670)) == Point(650, -230)
  expect ground_at(vec2(0, 500), vec2(440, 1000)) == Point(-230, 440)
  expect ground_at(vec2(440, 510), vec2(440, 1000)) == Point(1530, 480)
}
