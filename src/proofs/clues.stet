part of clues

pub proof fn locking_keeps_a_header(header: [u8], frame: Frame, clue: Clue?, checksum: Checksum) {
  require pgm.is_header(header, frame)

  claim if after_locking(header, clue, checksum) is some(locked) { pgm.is_header(locked, frame) }

  if first_clue(header) is some((comment, after)) {
    before = header[..header.size - after.size - comment.size]
    pgm.a_comment_can_change(before, comment, with_plus(comment), after, frame)
  } else if clue is some(text) {
    pgm.a_comment_can_be_added(header, frame, comment_for(text, checksum))
  }
}

pub proof fn unlocking_keeps_a_header(header: [u8], frame: Frame, checksum: Checksum) {
  require pgm.is_header(header, frame)

  claim pgm.is_header(after_unlocking(header, checksum), frame)

  if first_clue(header) is some((comment, after)) {
    before = header[..header.size - after.size - comment.size]
    a_clue_is_a_whole_comment(header)
    pgm.a_comment_can_change(before, comment, without_plus(comment), after, frame)
    pgm.a_comment_can_be_removed(before, comment, after, frame)
  }
}

proof fn a_clue_is_a_whole_comment(header: [u8]) {
  decreases header.size

  claim if first_clue(header) is some((comment, after)) {
    not pgm.ends_in_comment(header[..header.size - after.size - comment.size])
      and (after.is_empty() or after[0] == '\r' or after[0] == '\n')
  }

  if pgm.first_comment(header) is some((_, after)) { a_clue_is_a_whole_comment(after) }
}

// The pixels that were locked get their own header back. If they were open, any other attempt gets
// that header or the puzzle's.
pub proof fn unlocking_undoes_locking(
  header: [u8],
  clue: Clue?,
  checksum: Checksum,
  attempt: Checksum,
) {
  require pgm.header_of(header) is not none
  require attempt == checksum or seal.verdict_of(header, checksum) == :opened

  claim if after_locking(header, clue, checksum) is some(locked) {
    after_unlocking(locked, attempt) == header
      or (attempt != checksum and after_unlocking(locked, attempt) == locked)
  }

  if first_clue(header) is some((comment, after)) {
    before = header[..header.size - after.size - comment.size]
    prove header == before + comment + after
    a_clue_can_change(before, comment, with_plus(comment), after)
    a_plus_keeps_the_seal(before, comment, after, checksum)
    prove without_plus(with_plus(comment)) == comment
  } else if clue is some(text) {
    a_new_clue_is_found(header, text, checksum)
    pgm.removing_undoes_adding(header)
  }
}

pub proof fn locking_gives_the_clue(header: [u8], clue: Clue?, checksum: Checksum) {
  require header.starts_with("P5")

  claim if after_locking(header, clue, checksum) is some(locked) {
    clue_of(locked) == if clue is some(given) { some(given[..]) } else { clue_of(header) }
  }

  if first_clue(header) is some((comment, after)) {
    before = header[..header.size - after.size - comment.size]
    a_plus_keeps_the_text(comment)
    a_clue_can_change(before, comment, with_plus(comment), after)
  } else if clue is some(text) {
    a_new_clue_is_found(header, text, checksum)
  }
}

// An attempt has the puzzle's header, unless it has the checksum that was locked or ends up open.
pub proof fn a_new_clue_stays(header: [u8], clue: Clue, checksum: Checksum, attempt: Checksum) {
  require pgm.header_of(header) is not none

  claim if after_locking(header, clue, checksum) is some(locked) and attempt != checksum {
    after_unlocking(locked, attempt) == locked
      or seal.verdict_of(after_unlocking(locked, attempt), attempt) == :opened
  }

  a_new_clue_is_found(header, clue, checksum)
  pgm.removing_undoes_adding(header)
  a_new_clue_adds_no_seal(header, clue, checksum, attempt)
  seal.digits_tell_checksums_apart(attempt, checksum)
}

proof fn a_new_clue_adds_no_seal(header: [u8], clue: Clue, checksum: Checksum, attempt: Checksum) {
  require header.starts_with("P5")

  spec added = pgm.comment_added(header, comment_for(clue, checksum))
  claim if seal.verdict_of(added, attempt) == :opened {
    seal.verdict_of(header, attempt) == :opened
  }

  spec sealed = seal.seal_of(attempt)
  prove every at in 0..added.size {
    if appears_at(added, sealed, at) { header.contains(sealed) }
  } by {
    if appears_at(added, sealed, at) {
      a_seal_is_past_a_new_clue(header, clue, checksum, attempt, at)
    }
  }
}

proof fn a_seal_is_past_a_new_clue(
  header: [u8],
  clue: Clue,
  checksum: Checksum,
  attempt: Checksum,
  at: Int,
) {
  spec comment = comment_for(clue, checksum)
  spec added = pgm.comment_added(header, comment)
  spec sealed = seal.seal_of(attempt)

  require header.starts_with("P5"), appears_at(added, sealed, at)

  claim appears_at(header, sealed, at - comment.size - 1)

  spec start = pgm.comment_place(header)
  a_new_comment_has_its_text(clue, checksum)
  a_clue_has_no_other_spaces(comment)
  prove not sealed.has('\n')
  prove at >= start
}

proof fn a_new_clue_is_found(header: [u8], clue: Clue, checksum: Checksum) {
  require header.starts_with("P5")

  spec comment = comment_for(clue, checksum)
  spec added = pgm.comment_added(header, comment)
  claim first_clue(added) is some((found, after))
    and found == comment
    and after == ['\n'] + header[pgm.comment_place(header)..]
  claim clue_of(added) == clue

  a_new_comment_has_its_text(clue, checksum)
  pgm.an_added_comment_is_first(header, comment)
}

pub proof fn a_new_comment_has_its_text(clue: Clue, checksum: Checksum) {
  claim pgm.is_comment(comment_for(clue, checksum))
  claim text_in(comment_for(clue, checksum))
    == clue.map(byte => if byte == ' ' { '\t' } else { byte })
}

proof fn a_plus_keeps_the_text(comment: [u8]) {
  require text_in(comment) is not none

  claim text_in(with_plus(comment)) == text_in(comment)
}

// The first clue is still the first if its comment changes.
proof fn a_clue_can_change(before: [u8], was: [u8], now: [u8], after: [u8]) {
  require first_clue(before + was + after) is some((found, rest)) and found == was and rest == after
  require pgm.is_comment(now), text_in(now) is not none
  decreases before.size

  claim first_clue(before + now + after) is some((found, rest)) and found == now and rest == after

  a_clue_is_a_whole_comment(before + was + after)
  pgm.first_comment_of_parts(before, was, after)
  pgm.first_comment_of_parts(before, now, after)
  if pgm.first_comment(before) is some((_, rest)) { a_clue_can_change(rest, was, now, after) }
}

// The + never lands inside a seal.
proof fn a_plus_keeps_the_seal(before: [u8], comment: [u8], after: [u8], checksum: Checksum) {
  require text_in(comment) is not none

  claim if seal.verdict_of(before + comment + after, checksum) == :opened {
    seal.verdict_of(before + with_plus(comment) + after, checksum) == :opened
  }

  spec header = before + comment + after
  spec changed = before + with_plus(comment) + after
  spec sealed = seal.seal_of(checksum)
  prove every at in 0..header.size {
    if appears_at(header, sealed, at) {
      appears_at(changed, sealed, if at < before.size + checksum_end { at } else { at + 1 })
    }
  }
}

// A line before the first clue makes no difference to it.
pub proof fn a_line_is_a_clue_or_passed(gap: [u8], comment: [u8], rest: [u8]) {
  require not gap.has('#'), pgm.is_comment(comment)

  spec line = gap + comment + ['\n'] + rest
  claim if text_in(comment) is none {
    first_clue(line) == first_clue(['\n'] + rest)
  } else {
    first_clue(line) is some((found, _)) and found == comment
  }
}

// Its only spaces are the label's and the one after the checksum.
pub proof fn a_clue_has_no_other_spaces(comment: [u8]) {
  require text_in(comment) is not none

  claim not comment.contains("ringsafe seal ") and not comment.contains("ringsafe rings")
}
