test "a seal notices two pixels that have changed places" {
  frame = Frame { width: 3, height: 3 }
  var right = Checksum {}, wrong = Checksum {}
  for row in ["123", "456", "789"] { right.add(row) }
  wrong.add("923456781")
  sealed = header(frame, right)
  expect sealed == "P5\n# ringsafe seal cbf43926\n3 3\n255\n".bytes
  expect sealed.size == header(frame, Checksum {}).size
  expect check(sealed, right) == :opened
  expect check(sealed, wrong) == :still_locked
  expect check(pgm.header(frame, "from elsewhere"), wrong) == :unsealed
}

// What an editor or a person might leave in a comment, such as a seal that's been cut short.
type Remark = mention | digits(u32) | part_of_seal(u32, u8) | other(Text)

fn comment_of(remarks: [Remark]) -> Text {
  remarks
    .map(remark => match remark {
      :mention => "{label}"
      :digits(number) => number.hex(8)
      :part_of_seal(crc, size) => "{seal_of(Checksum { crc }).first_bytes(label.size + size % 9)}"
      :other(text) => copy text
    })
    .join("")
}

test "a safe is only still locked if some other pixels would open it" (
  remarks: List<Remark>,
  attempt: Checksum,
) {
  comment = comment_of(remarks)
  can_open = List.filled_by(comment.size, at => at).any(at => {
    number = comment.bytes[at..].first_items(8).parse_digits(16) else return false
    check(comment, Checksum { crc: u32(number) }) == :opened
  })

  expect (check(comment, attempt) != :unsealed) == can_open
}

test "a seal is found among any other comments" (
  before: List<Remark>,
  right: Checksum,
  after: List<Remark>,
) {
  comments = "{comment_of(before)}{seal_of(right)}{comment_of(after)}"
  expect check(comments, right) == :opened
  expect check(comments, Checksum { crc: ~right.crc }) != :unsealed
}
