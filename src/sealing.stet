// Makes the header that `seal` saves a picture under.
import ./marks
import ./pgm { Pgm }
import ./seal { Checksum }

// The picture has a seal and doesn't match it. If it's locked, a new seal would stop its
// combination from opening it.
pub type MayBeLocked {}

pub fn new_header(file: Pgm, with_marks: Bool, afresh: Bool) -> List<u8> fails MayBeLocked {
  var checksum = Checksum {}
  checksum.add(file.picture.pixels)
  if not afresh and seal.check(file.header, checksum) == :still_locked { fail MayBeLocked {} }

  var lines = "# {seal.seal_of(checksum)}\n".into_bytes()
  if with_marks { lines.extend("# {marks.of(file.picture)}\n") }
  add_kept_comments(edit lines, file.header)
  pgm.header_with_lines(file.picture.frame, lines)
}

fn add_kept_comments(edit lines: List<u8>, old_header: [u8]) {
  var rest = old_header
  while pgm.cut_comment(rest) is some((comment, after)) {
    if not seal.has_seal(comment) and marks.find(comment) is none {
      lines.extend(comment)
      lines.push('\n')
    }

    rest = after
  }
}
