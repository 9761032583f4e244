// Keeps a riddle in a puzzle's header, in a comment such as "# ringsafe clue 8da988af Widdershins".
//
// The clue's spaces are saved as tabs. A seal and marks both have spaces, so whatever a clue says,
// it can't be taken for either.
//
// The right combination has to give back the file without its clue, even if there's no seal to say
// that it's right. So the comment has a checksum of the pixels that it was added to, and the clue
// is *answered* when they're back.
//
// A picture that's locked may have an answered clue already, as when a puzzle has been sealed. That
// picture has to come back with its clue. So locking adds a + after the checksum, for unlocking to
// take off instead.
import ./pgm { Pgm }
import ./seal { Checksum }

pub const max_size = 200

const label = "# ringsafe clue "
const checksum_end = label.size + seal.checksum_digits

pub type Clue = List<u8> where 1 <= it.size <= max_size and every byte in it { ' ' <= byte <= '~' }

pub type AlreadyHasClue {}

// A header's clue, as it was given.
pub fn read(header: [u8]) -> List<u8>? {
  (start, end) = try find(header)
  (try saved_text(header[start..end])).map(byte => if byte == '\t' { ' ' } else { byte })
}

pub fn has_clue(header: [u8]) -> Bool { find(header) is not none }

// Gives a picture that's about to be locked its puzzle's header.
pub fn lock(edit file: Pgm, clue: Clue?) fails AlreadyHasClue {
  require file.header.size >= 2

  if find(file.header) is some((start, _)) {
    if clue is not none { fail AlreadyHasClue {} }
    if is_answered(file.header, start, Checksum.of(file.picture.pixels)) {
      file.header.insert(start + checksum_end, '+')
    }
  } else if clue is some(text) {
    saved = text.map(byte => if byte == ' ' { '\t' } else { byte })
    comment = concat([label, Checksum.of(file.picture.pixels).digits(), " ", saved])
    file.header = pgm.with_comment(file.header, comment)
  }
}

// Makes a puzzle's header into its attempt's, whose pixels have this checksum.
pub fn unlock(edit header: List<u8>, attempt: Checksum) {
  (start, end) = find(header) else return
  if not is_answered(header, start, attempt) { return }
  if header[start + checksum_end] == '+' {
    _ = header.remove(start + checksum_end)
  } else {
    header = pgm.without_comment(header[..start], header[end..])
  }
}

// The seal counts too, since the clue may have been added to a picture that was already locked.
fn is_answered(header: [u8], start: Size, checksum: Checksum) -> Bool {
  header[start + label.size..].starts_with(checksum.digits())
    or seal.check(header, checksum) == :opened
}

// Returns where the first clue's comment starts and ends.
fn find(header: [u8]) -> (Size, Size)? {
  var rest = header
  while pgm.cut_comment(rest) is some((comment, after)) {
    end = header.size - after.size
    if saved_text(comment) is not none { return (end - comment.size, end) }
    rest = after
  }

  none
}

// The clue as it's saved. It's none for any other comment, even one that has the label.
fn saved_text(comment: [u8]) -> [u8]? {
  if not comment.starts_with(label) { return none }
  if comment.skip(label.size, seal.hex_digits) < checksum_end { return none }
  text = try comment[comment.skip(checksum_end, "+")..].strip_prefix(" ")
  if not 1 <= text.size <= max_size { return none }
  if text.all(byte => byte is '\t' | '!'..='~') { text } else { none }
}
