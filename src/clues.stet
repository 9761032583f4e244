// Keeps a riddle in a puzzle's header, in a comment such as "# ringsafe clue 8da988af Widdershins".
//
// The clue's spaces are saved as tabs. A seal and marks both have spaces, so whatever a clue says,
// it can't be taken for either.
//
// The right combination has to give back the file without its clue, even if there's no seal to say
// that it's right. So the comment has a checksum of the pixels that it was added to, and the clue
// is *answered* when they're back.
//
// A picture that's locked may have an answered clue already, as when a puzzle has been sealed
// afresh. That picture has to come back with its clue. So locking adds a + after the checksum, for
// unlocking to take off instead.
part proofs/clues

import ./pgm
import ./picture { Frame }
import ./seal { Checksum }

pub const max_size = 200

const label = "# ringsafe clue "
const checksum_end = label.size + seal.checksum_digits

pub type Clue = List<u8> where 1 <= it.size <= max_size and every byte in it { ' ' <= byte <= '~' }

pub type AlreadyHasClue {}

// The clue in a header. Only the first counts.
pub spec fn clue_of(header: [u8]) -> [u8]? {
  (comment, _) = try first_clue(header)
  (try text_in(comment)).map(byte => if byte == '\t' { ' ' } else { byte })
}

// The clue in a whole file.
pub spec fn clue_on(bytes: [u8]) -> [u8]? {
  (_, size) = try pgm.header_of(bytes)
  clue_of(bytes[..size])
}

// Whether a header has a clue that pixels with this checksum don't answer.
pub spec fn awaits_answer_spec(header: [u8], checksum: Checksum) -> Bool {
  first_clue(header) is some((comment, _)) and not is_answered_spec(header, comment, checksum)
}

// The header that `lock` saves for pixels with this checksum. It's none if that has two clues.
pub spec fn after_locking(header: [u8], clue: Clue?, checksum: Checksum) -> [u8]? {
  opaque

  (comment, after) = first_clue(header) else {
    text = clue else return header
    return pgm.comment_added(header, comment_for(text, checksum))
  }

  if clue is not none { return none }
  if not is_answered_spec(header, comment, checksum) { return header }
  before = header[..header.size - after.size - comment.size]
  before + with_plus(comment) + after
}

// The header that `unlock` saves, if its attempt's pixels have this checksum.
pub spec fn after_unlocking(header: [u8], checksum: Checksum) -> [u8] {
  opaque

  claim if clue_of(header) is none { result == header }

  (comment, after) = first_clue(header) else return header
  if not is_answered_spec(header, comment, checksum) { return header }
  before = header[..header.size - after.size - comment.size]
  if comment[checksum_end] != '+' { return pgm.comment_removed(before, after) }
  before + without_plus(comment) + after
}

pub spec fn comment_for(clue: [u8], checksum: Checksum) -> [u8] {
  saved = clue.map(byte => if byte == ' ' { '\t' } else { byte })
  label.bytes + checksum.digits().bytes + [' '] + saved
}

spec fn with_plus(comment: [u8]) -> [u8] {
  require comment.size > checksum_end

  comment[..checksum_end] + ['+'] + comment[checksum_end..]
}

spec fn without_plus(comment: [u8]) -> [u8] {
  require comment.size > checksum_end

  comment[..checksum_end] + comment[checksum_end + 1..]
}

// Whether pixels with this checksum answer the clue in one of a header's comments.
spec fn is_answered_spec(header: [u8], comment: [u8], checksum: Checksum) -> Bool {
  appears_at(comment, checksum.digits(), label.size) or seal.verdict_of(header, checksum) == :opened
}

// The first comment that has a clue, and what follows it.
pub spec fn first_clue(header: [u8]) -> ([u8], [u8])? {
  decreases header.size

  claim if result is some((comment, after)) {
    header.ends_with(comment + after) and pgm.is_comment(comment) and text_in(comment) is not none
  }

  (comment, after) = try pgm.first_comment(header)
  if text_in(comment) is none { first_clue(after) } else { (comment, after) }
}

// A clue's text, as its comment spells it.
pub spec fn text_in(comment: [u8]) -> [u8]? {
  opaque

  claim if result is not none { comment.size > checksum_end }

  if comment.size <= checksum_end or not comment.starts_with(label) { return none }
  if any at in label.size..checksum_end { not seal.hex_digits.has(comment[at]) } { return none }
  text = try comment[comment.skip(checksum_end, "+")..].strip_prefix(" ")
  if not 1 <= text.size <= max_size { return none }
  if every byte in text { byte == '\t' or ' ' < byte <= '~' } { text } else { none }
}

pub fn read(header: [u8]) -> List<u8>? {
  claim result == clue_of(header)

  (start, end) = try find(header)
  (try saved_text(header[start..end])).map(byte => if byte == '\t' { ' ' } else { byte })
}

pub fn has_clue(header: [u8]) -> Bool {
  claim result == (clue_of(header) is not none)

  find(header) is not none
}

pub fn awaits_answer(header: [u8], checksum: Checksum) -> Bool {
  claim result == awaits_answer_spec(header, checksum)

  find(header) is some((start, end)) and not is_answered(header, header[start..end], checksum)
}

// Makes the header of a picture, whose pixels have this checksum, into its puzzle's.
pub fn lock(edit header: List<u8>, clue: Clue?, checksum: Checksum) fails AlreadyHasClue {
  require header.size >= 2
  claim after_locking(old header, clue, checksum) == if succeeds { some(header[..]) } else { none }

  if find(header) is some((start, end)) {
    if clue is not none { fail AlreadyHasClue {} }
    if is_answered(header, header[start..end], checksum) {
      header.insert(start + checksum_end, '+')
    }
  } else if clue is some(text) {
    saved = text.map(byte => if byte == ' ' { '\t' } else { byte })
    header = pgm.with_comment(header, concat([label, checksum.digits(), " ", saved]))
  }
}

// Makes a puzzle's header into its attempt's, whose pixels have this checksum.
pub fn unlock(edit header: List<u8>, attempt: Checksum) {
  claim header == after_unlocking(old header, attempt)

  (start, end) = find(header) else return
  if not is_answered(header, header[start..end], attempt) { return }
  if header[start + checksum_end] == '+' {
    _ = header.remove(start + checksum_end)
  } else {
    header = pgm.without_comment(header[..start], header[end..])
  }
}

// The seal counts too, since the clue may have been added to a picture that was already locked.
fn is_answered(header: [u8], comment: [u8], checksum: Checksum) -> Bool {
  require label.size <= comment.size
  claim result == is_answered_spec(header, comment, checksum)

  comment[label.size..].starts_with(checksum.digits()) or seal.check(header, checksum) == :opened
}

// Returns where the first clue's comment starts and ends.
fn find(header: [u8]) -> (Size, Size)? {
  claim if result is some((start, end)) {
    start + checksum_end < end <= header.size
      and first_clue(header) is some((comment, after))
      and comment == header[start..end]
      and after == header[end..]
  } else {
    first_clue(header) is none
  }

  var rest = header
  while pgm.cut_comment(rest) is some((comment, after)) {
    invariant rest.size <= header.size and first_clue(rest) == first_clue(header)

    end = header.size - after.size
    if saved_text(comment) is not none { return (end - comment.size, end) }
    rest = after
  }

  none
}

// The clue as it's saved. It's none for any other comment, even one that has the label.
fn saved_text(comment: [u8]) -> [u8]? {
  claim result == text_in(comment)

  if not comment.starts_with(label) { return none }
  if comment.skip(label.size, seal.hex_digits) < checksum_end { return none }
  text = try comment[comment.skip(checksum_end, "+")..].strip_prefix(" ")
  if not 1 <= text.size <= max_size { return none }
  if text.all(byte => byte is '\t' | '!'..='~') { text } else { none }
}
