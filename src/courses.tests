import ./rings { Ring }

fn angles(round: Round, ring: Ring) -> List<Int> { round.courses[ring].legs.map(leg => leg.angle) }

test "a ring's twists fill its courses in order, and each course runs backwards" {
  twists = [1, 2, 3, 4, 5, 6].map(angle => Twist { ring: 3, angle }) + [Twist { ring: 0, angle: 7 }]
  [first, second] = rounds(Frame { width: 9, height: 9 }, twists) else panic("not two rounds")
  expect angles(first, 3) == [-4, -3, -2, -1] and angles(second, 3) == [-6, -5]
  expect angles(first, 0) == [-7] and angles(second, 0).is_empty()
}
