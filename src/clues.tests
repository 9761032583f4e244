fn clue_among(comments: Str) -> Text? { (try read("P5\n{comments}\n1 1\n255\n")).into_text() }

test "the first whole clue counts, however its line ends" {
  end = each("\n", "\r", "\r\n")
  clue = "# ringsafe clue 0123abcd{each("", "+", "+++")} \t+a\t\t#b\t"
  expect clue_among("# ringsafe clue lost{end}{clue}{end}# ringsafe clue 0123abcd c") == " +a  #b "
}

test "a comment that's only like a clue isn't one" {
  for comment in [
    "# ringsafe clue ",
    "# ringsafe clue 0123abcd",
    "# ringsafe clue 0123abcd ",
    "# ringsafe clue 0123abc a",
    "# ringsafe clue 0123abcde a",
    "# ringsafe clue 0123ABCD a",
    "# ringsafe clue 0123abcd a b",
    "# ringsafe clue 0123abcd \u{1b}[2J",
    "# ringsafe clue 0123abcd café",
    "# ringsafe clue 0123abcd {"a".repeat(201)}",
    "# was # ringsafe clue 0123abcd a",
  ] {
    expect clue_among(comment) is none
  }
}

test "a clue that's been moved between two fields leaves a gap when it goes" {
  var header = copy "P5 3# ringsafe clue 8da988af a\r3 255\n".bytes
  unlock(edit header, Checksum.of("abcdefghi"))
  expect header == "P5 3\r3 255\n".bytes
}
