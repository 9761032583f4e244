// Keeps a riddle in a puzzle's header, in a comment such as "# ringsafe clue 8da988af Widdershins".
//
// The clue's spaces are saved as tabs. A seal and marks both have spaces, so whatever a clue says,
// it can't be taken for either.
//
// The right combination has to give back the file without its clue, even if there's no seal to say
// that it's right. So the comment has a checksum of the pixels that it was added to.
import ./pgm { Pgm }
import ./seal { Checksum }

pub const max_size = 200

const label = "# ringsafe clue "
const checksum_end = label.size + seal.checksum_digits

pub type Clue = List<u8> where 1 <= it.size <= max_size and every byte in it { ' ' <= byte <= '~' }

pub type AlreadyHasClue {}

// A header, cut on either side of its clue's comment.
data Parts { before: [u8], comment: [u8], after: [u8] }

// A header's clue, as it was given.
pub fn read(header: [u8]) -> List<u8>? {
  comment = (try cut(header)).comment
  (try saved_text(comment)).map(byte => if byte == '\t' { ' ' } else { byte })
}

pub fn has_clue(header: [u8]) -> Bool { cut(header) is not none }

// Gives a picture that's about to be locked its puzzle's header.
pub fn lock(edit file: Pgm, clue: Clue?) fails AlreadyHasClue {
  require file.header.size >= 2

  text = clue else return
  if has_clue(file.header) { fail AlreadyHasClue {} }
  saved = text.map(byte => if byte == ' ' { '\t' } else { byte })
  comment = concat([label, Checksum.of(file.picture.pixels).digits(), " ", saved])
  file.header = pgm.with_comment(file.header, comment)
}

// Makes a puzzle's header into its attempt's, whose pixels have this checksum.
pub fn unlock(edit header: List<u8>, attempt: Checksum) {
  parts = cut(header) else return
  if is_answered(header, parts.comment, attempt) {
    header = pgm.without_comment(parts.before, parts.after)
  }
}

// The seal counts too, since the clue may have been added to a picture that was already locked.
fn is_answered(header: [u8], comment: [u8], checksum: Checksum) -> Bool {
  comment.starts_with("{label}{checksum.digits()}") or seal.check(header, checksum) == :opened
}

fn cut(header: [u8]) -> Parts? {
  var rest = header
  while pgm.cut_comment(rest) is some((comment, after)) {
    if saved_text(comment) is not none {
      return Parts { before: header[..header.size - after.size - comment.size], comment, after }
    }

    rest = after
  }

  none
}

// The clue as it's saved. It's none for any other comment, even one that has the label.
fn saved_text(comment: [u8]) -> [u8]? {
  if not comment.starts_with(label) { return none }
  if comment.skip(label.size, seal.hex_digits) < checksum_end { return none }
  text = try comment[comment.skip(checksum_end, "+")..].strip_prefix(" ")
  if not 1 <= text.size <= max_size { return none }
  if text.all(byte => byte is '\t' | '!'..='~') { text } else { none }
}
