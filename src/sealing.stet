// Makes the header that `seal` saves a picture under.
part proofs/sealing

import ./clues { Clue }
import ./courses { of_ring }
import ./marks
import ./pgm { Pgm }
import ./picture { Frame }
import ./puzzles
import ./rings { Ring, ring_count }
import ./safe
import ./seal { Checksum }
import ./twist { Twist }

// Signs that a picture is locked. If it is, a new seal would stop its combination from opening it.
pub type MayBeLocked = wrong_seal | unanswered_clue

// What `seal` does to a file's bytes. It's none if they aren't a picture.
pub spec fn file_after(bytes: [u8], with_marks: Bool) -> [u8]? {
  opaque

  (frame, size) = try pgm.header_of(bytes)
  if not pgm.is_picture(bytes) { return none }
  header_after(bytes[..size], frame, bytes[size..], with_marks) + bytes[size..]
}

spec fn header_after(old_header: [u8], frame: Frame, pixels: [u8], with_marks: Bool) -> [u8] {
  pgm.written_header(frame, checksum_lines(frame, pixels, with_marks) + kept_comments(old_header))
}

spec fn checksum_lines(frame: Frame, pixels: [u8], with_marks: Bool) -> [u8] {
  seal_line = seal_comment(pixels) + ['\n']
  if with_marks { seal_line + marks_comment(frame, pixels) + ['\n'] } else { seal_line }
}

spec fn seal_comment(pixels: [u8]) -> [u8] {
  "# ".bytes + seal.seal_of(seal.checksum_of(pixels)).bytes
}

spec fn marks_comment(frame: Frame, pixels: [u8]) -> [u8] {
  "# ".bytes + marks.spelled(frame, pixels, ring_count)
}

spec fn kept_comments(header: [u8]) -> [u8] {
  decreases header.size

  (comment, after) = pgm.first_comment(header) else return []
  if is_kept(comment) { comment + ['\n'] + kept_comments(after) } else { kept_comments(after) }
}

spec fn is_kept(comment: [u8]) -> Bool {
  not seal.is_sealed(comment) and marks.first_set(comment) is none
}

pub fn new_header(file: Pgm, with_marks: Bool, afresh: Bool) -> List<u8> fails MayBeLocked {
  spec bytes = file.header + file.picture.pixels
  claim if file.is_read_from(bytes) {
    fails
      == (not afresh
        and (seal.verdict_on(bytes) == :still_locked
          or clues.awaits_answer_spec(file.header, seal.checksum_of(file.picture.pixels))))
  }

  claim if succeeds and file.is_read_from(bytes) {
    file_after(bytes, with_marks) == result + file.picture.pixels
  }

  checksum = Checksum.of(file.picture.pixels)
  if not afresh and seal.check(file.header, checksum) == :still_locked { fail :wrong_seal }
  if not afresh and clues.awaits_answer(file.header, checksum) { fail :unanswered_clue }

  var lines = "# {seal.seal_of(checksum)}\n".into_bytes()
  if with_marks { lines.extend("# {marks.of(file.picture)}\n") }
  add_kept_comments(edit lines, file.header)
  pgm.header_with_lines(file.picture.frame, lines)
}

fn add_kept_comments(edit lines: List<u8>, old_header: [u8]) {
  claim lines == old lines + kept_comments(old_header)

  var rest = old_header
  while pgm.cut_comment(rest) is some((comment, after)) {
    invariant lines + kept_comments(rest) == old lines + kept_comments(old_header)

    if not seal.has_seal(comment) and marks.find(comment) is none {
      lines.extend(comment)
      lines.push('\n')
    }

    rest = after
  }
}
