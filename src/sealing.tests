const blank_marks = "ringsafe rings{" 00000000".repeat(12)}"

// What a comment may hold.
table Remark   | text: Text                     | is_kept: Bool {
  empty        | ""                             | true
  blanks       | " \t "                         | true
  numbers      | "1 2 255 # x"                  | true
  seal         | "was ringsafe seal 0123abcdef" | false
  part_of_seal | "ringsafe seal 0123abc"        | true
  marks        | "a #{blank_marks}0"            | false
  few_marks    | blank_marks.trim_suffix("0")   | true
}

// A comment's first byte can be anything but the end of a line, so it needn't be UTF-8.
type FirstByte = u8 where it != '\n' and it != '\r'

data Comment { first: FirstByte?, remark: Remark }

fn Comment.bytes(self) -> List<u8> {
  if @first is some(byte) {
    concat(["#", [byte], @remark.text])
  } else {
    concat(["#", @remark.text])
  }
}

test "comments are kept in order and byte for byte, unless they hold a seal or marks" (
  gaps: [List<Comment>; 3],
) {
  line_end = each("\n", "\r", "\r\n", "\n\n\t")
  var given = copy "P5".bytes, expected = copy "P5\n# ringsafe seal c363244c\n".bytes
  for number, field in [" 004", "\t01", "\r0255\rwxyz"] {
    for comment in gaps[number] {
      given.extend(concat([comment.bytes(), line_end]))
      if comment.remark.is_kept { expected.extend(concat([comment.bytes(), "\n"])) }
    }

    given.extend(field)
  }

  expected.extend("4 1\n255\n")
  expect new_header(pgm.decode(given), with_marks: false, afresh: true) == expected
}
