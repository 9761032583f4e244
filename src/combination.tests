test "a combination, worked by hand" {
  expect parse("A+1 c-45,L+90 ,\n l-090\n") == [
    Twist { ring: 0, angle: 1 },
    Twist { ring: 2, angle: -45 },
    Twist { ring: 11, angle: 90 },
    Twist { ring: 11, angle: -90 },
  ]
}

test "each kind of mistake is named" {
  expect parse(each("", " , ")) fails :empty
  expect parse(each("M+1", "@+1", "3+1", "+30", "é+1")) fails :bad_ring(_)
  expect parse(each("A", "A30", "AB+1", "A +30", "A−30")) fails :bad_direction(_)
  expect parse(
    each("A+", "A+0", "A-91", "A+1.5", "A+-5", "A+1B+1", "A+99999999999999999999")
  ) fails :bad_degrees(_)
}

test "one bad word spoils the whole combination" {
  expect parse("A+1 B+200 C+3") fails :bad_degrees("B+200")
}
