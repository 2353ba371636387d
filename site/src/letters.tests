import ./rules/geometry { Point }

test "a neighbor complains more with each bad spring, and makes up after a good one" {
  var bamboo = Network([])
  for week in [45, 46, 97] { bamboo.sprout(bamboo.plant(Point(-50, 500), 30, 0), week) }
  expect letters_in(bamboo, 0).is_empty()
  expect letters_in(bamboo, 52)
    == [Letter { from: :west, text: complaint(:west, 1), is_complaint: true }]
  expect letters_in(bamboo, 104)[0].text == "It is not asparagus."
  expect letters_in(bamboo, 156)
    == [Letter { from: :west, text: peace_offering(:west), is_complaint: false }]
}
