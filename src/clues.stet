// Keeps a riddle in a puzzle's header, in a comment such as "# ringsafe clue 8da988af Widdershins".
//
// The clue's spaces are saved as tabs. A seal and marks both have spaces, so whatever a clue says,
// it can't be taken for either.
import ./pgm
import ./seal

pub const max_size = 200

const label = "# ringsafe clue "
const checksum_end = label.size + seal.checksum_digits

// A header, cut on either side of its clue's comment.
data Parts { before: [u8], comment: [u8], after: [u8] }

// A header's clue, as it was given.
pub fn read(header: [u8]) -> List<u8>? {
  comment = (try cut(header)).comment
  (try saved_text(comment)).map(byte => if byte == '\t' { ' ' } else { byte })
}

fn cut(header: [u8]) -> Parts? {
  var rest = header
  while pgm.cut_comment(rest) is some((comment, after)) {
    if saved_text(comment) is not none {
      return Parts { before: header[..header.size - after.size - comment.size], comment, after }
    }

    rest = after
  }

  none
}

// The clue as it's saved. It's none for any other comment, even one that has the label.
fn saved_text(comment: [u8]) -> [u8]? {
  if not comment.starts_with(label) { return none }
  if comment.skip(label.size, seal.hex_digits) < checksum_end { return none }
  text = try comment[comment.skip(checksum_end, "+")..].strip_prefix(" ")
  if not 1 <= text.size <= max_size { return none }
  if text.all(byte => byte is '\t' | '!'..='~') { text } else { none }
}
