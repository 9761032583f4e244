part of sealing

// Sealing changes no pixel, and always gives an open picture.
pub proof fn a_sealed_picture_is_open(original: [u8], with_marks: Bool) {
  claim if pgm.is_picture(original) and pgm.header_of(original) is some((frame, size)) {
    file_after(original, with_marks) is some(sealed)
      and seal.verdict_on(sealed) == :opened
      and pgm.header_of(sealed) is some((new_frame, new_size))
      and new_frame == frame
      and sealed[new_size..] == original[size..]
  }

  if pgm.is_picture(original) and pgm.header_of(original) is some((frame, size)) {
    the_header_reads_back(original[..size], frame, original[size..], with_marks)
    the_header_has_the_seal(original[..size], frame, original[size..], with_marks)
  }
}

// Sealing that again in the same way changes no byte.
pub proof fn sealing_twice_is_sealing_once(original: [u8], with_marks: Bool) {
  claim if file_after(original, with_marks) is some(sealed) {
    file_after(sealed, with_marks) == sealed
  }

  if pgm.is_picture(original) and pgm.header_of(original) is some((frame, size)) {
    the_header_reads_back(original[..size], frame, original[size..], with_marks)
    the_same_comments_are_kept(original[..size], frame, original[size..], with_marks)
  }
}

// Sealing neither loses a clue, changes it nor makes one up.
pub proof fn sealing_keeps_the_clue(original: [u8], with_marks: Bool) {
  claim if file_after(original, with_marks) is some(sealed) {
    clues.clue_on(sealed) == clues.clue_on(original)
  }

  if pgm.is_picture(original) and pgm.header_of(original) is some((frame, size)) {
    the_header_reads_back(original[..size], frame, original[size..], with_marks)
    the_checksums_are_no_clue(original[..size], frame, original[size..], with_marks)
    the_first_clue_is_kept(original[..size], pgm.last_lines(frame))
  }
}

// After sealing with marks and locking, a guess that has a ring's twists right never has it named.
// That covers a ring that neither twists, and an empty guess stands for the puzzle itself.
pub proof fn a_solved_ring_is_never_named(
  original: [u8],
  clue: Clue?,
  twists: [Twist],
  guess: [Twist],
  ring: Ring,
  named: List<Ring>,
) {
  claim if file_after(original, true) is some(sealed)
      and puzzles.file_after(:lock(clue), sealed, twists) is some(puzzle)
      and puzzles.file_after(:unlock, puzzle, guess) is some(attempt)
      and marks.are_named_for(named, attempt)
      and of_ring(guess, ring) == of_ring(twists, ring) {
    not named.has(ring)
  }

  if pgm.is_picture(original)
      and pgm.header_of(original) is some((frame, size))
      and of_ring(guess, ring) == of_ring(twists, ring) {
    pixels = original[size..]
    header = header_after(original[..size], frame, pixels, true)
    locked = safe.after_locking(frame, pixels, twists)
    tried = safe.after_unlocking(frame, locked, guess)
    the_header_reads_back(original[..size], frame, pixels, true)
    pgm.header_ignores_the_rest(header + pixels, header)
    puzzles.a_twisted_file_reads_back(:lock(clue), header, frame, pixels, twists)
    if clues.after_locking(header, clue, seal.checksum_of(pixels)) is some(saved) {
      puzzles.a_twisted_file_reads_back(:unlock, saved, frame, locked, guess)
      clues.unlocking_undoes_locking(
        header,
        clue,
        seal.checksum_of(pixels),
        seal.checksum_of(tried),
      )
      safe.a_ring_is_solved_by_itself(frame, pixels, twists, guess, ring)
      the_new_marks_count(original[..size], frame, pixels, tried, ring)
      a_clue_leaves_the_marks(original[..size], clue, frame, pixels, tried, ring)
    }
  }
}

spec fn marks_start() -> Int { "P5\n# ".size + seal.whole_size + "\n# ".size }

proof fn the_new_marks_count(old_header: [u8], frame: Frame, was: [u8], now: [u8], ring: Ring) {
  require rings.agree_on(frame, ring, now, was)

  spec header = header_after(old_header, frame, was, true)
  claim not marks.is_wrong(header, frame, now, ring)

  marks.an_intact_ring_is_right(header, marks_start(), frame, was, now, ring)
}

proof fn a_clue_leaves_the_marks(
  old_header: [u8],
  clue: Clue?,
  frame: Frame,
  was: [u8],
  now: [u8],
  ring: Ring,
) {
  require rings.agree_on(frame, ring, now, was)

  spec header = header_after(old_header, frame, was, true)
  claim if clues.after_locking(header, clue, seal.checksum_of(was)) is some(saved) {
    not marks.is_wrong(saved, frame, now, ring)
  }

  if clues.after_locking(header, clue, seal.checksum_of(was)) is some(saved) {
    if clue is some(text) {
      // A new clue comes before the marks.
      clues.a_new_comment_has_its_text(text, seal.checksum_of(was))
      clues.a_clue_has_no_other_spaces(clues.comment_for(text, seal.checksum_of(was)))
      prove pgm.comment_place(header) == 3
      marks.an_intact_ring_is_right(
        saved,
        marks_start() + saved.size - header.size,
        frame,
        was,
        now,
        ring,
      )
    } else {
      // One that was there already comes after them.
      the_checksums_are_no_clue(old_header, frame, was, true)
      marks.an_intact_ring_is_right(saved, marks_start(), frame, was, now, ring)
    }
  }
}

proof fn the_checksums_are_no_clue(old_header: [u8], frame: Frame, pixels: [u8], with_marks: Bool) {
  spec from_kept = kept_comments(old_header) + pgm.last_lines(frame)
  spec header = header_after(old_header, frame, pixels, with_marks)
  claim clues.first_clue(header) == clues.first_clue(['\n'] + from_kept)

  spec from_marks = if with_marks {
    marks_comment(frame, pixels) + ['\n'] + from_kept
  } else {
    from_kept
  }

  new_comments_are_dropped(frame, pixels)
  a_clue_is_kept(seal_comment(pixels))
  clues.a_line_is_a_clue_or_passed("P5\n".bytes, seal_comment(pixels), from_marks)
  clues.a_line_is_a_clue_or_passed(['\n'], marks_comment(frame, pixels), from_kept)
  prove header == "P5\n".bytes + seal_comment(pixels) + ['\n'] + from_marks
}

proof fn the_first_clue_is_kept(header: [u8], rest: [u8]) {
  require not rest.has('#')
  decreases header.size

  claim clues.clue_of(['\n'] + (kept_comments(header) + rest)) == clues.clue_of(header)

  if pgm.first_comment(header) is some((comment, after)) {
    the_first_clue_is_kept(after, rest)
    a_clue_is_kept(comment)
    clues.a_line_is_a_clue_or_passed(['\n'], comment, kept_comments(after) + rest)
  }
}

proof fn a_clue_is_kept(comment: [u8]) {
  claim if clues.text_in(comment) is not none { is_kept(comment) }

  if clues.text_in(comment) is not none { clues.a_clue_has_no_other_spaces(comment) }
}

proof fn the_header_reads_back(old_header: [u8], frame: Frame, pixels: [u8], with_marks: Bool) {
  spec header = header_after(old_header, frame, pixels, with_marks)
  claim pgm.header_of(header + pixels) is some((found, size))
    and found == frame
    and size == header.size

  new_comments_are_dropped(frame, pixels)
  kept_comments_are_lines(old_header)
  pgm.a_written_header_reads_back(
    frame,
    checksum_lines(frame, pixels, with_marks) + kept_comments(old_header),
    pixels,
  )
}

proof fn the_header_has_the_seal(old_header: [u8], frame: Frame, pixels: [u8], with_marks: Bool) {
  spec header = header_after(old_header, frame, pixels, with_marks)
  claim seal.verdict_of(header, seal.checksum_of(pixels)) == :opened

  // The seal is on the second line.
  seal.a_seal_is_found(header, "P5\n# ".size, seal.checksum_of(pixels))
}

proof fn kept_comments_are_lines(header: [u8]) {
  decreases header.size

  claim pgm.are_comment_lines(kept_comments(header))

  if pgm.first_comment(header) is some((_, after)) { kept_comments_are_lines(after) }
}

proof fn new_comments_are_dropped(frame: Frame, pixels: [u8]) {
  claim pgm.is_comment(seal_comment(pixels)) and not is_kept(seal_comment(pixels))
  claim pgm.is_comment(marks_comment(frame, pixels)) and not is_kept(marks_comment(frame, pixels))

  seal.a_seal_is_found(seal_comment(pixels), 2, seal.checksum_of(pixels))
  marks.marks_are_found(marks_comment(frame, pixels), 2, frame, pixels)
  marks.marks_are_one_line(frame, pixels, ring_count)
}

proof fn the_same_comments_are_kept(
  old_header: [u8],
  frame: Frame,
  pixels: [u8],
  with_marks: Bool,
) {
  claim kept_comments(header_after(old_header, frame, pixels, with_marks))
    == kept_comments(old_header)

  // This goes from the header's last lines to its first.
  spec from_kept = kept_comments(old_header) + pgm.last_lines(frame)
  spec from_marks = if with_marks {
    marks_comment(frame, pixels) + ['\n'] + from_kept
  } else {
    from_kept
  }

  spec from_seal = seal_comment(pixels) + ['\n'] + from_marks
  new_comments_are_dropped(frame, pixels)
  a_gap_keeps_nothing(pgm.last_lines(frame), [])
  kept_comments_are_kept_again(old_header, pgm.last_lines(frame))
  a_line_is_kept_or_dropped(marks_comment(frame, pixels), from_kept)
  a_line_is_kept_or_dropped(seal_comment(pixels), from_marks)
  a_gap_keeps_nothing("P5\n".bytes, from_seal)
  prove header_after(old_header, frame, pixels, with_marks) == "P5\n".bytes + from_seal
}

proof fn kept_comments_are_kept_again(header: [u8], rest: [u8]) {
  decreases header.size

  claim kept_comments(kept_comments(header) + rest) == kept_comments(header) + kept_comments(rest)

  if pgm.first_comment(header) is some((comment, after)) {
    kept_comments_are_kept_again(after, rest)
    a_line_is_kept_or_dropped(comment, kept_comments(after) + rest)
  }
}

proof fn a_line_is_kept_or_dropped(comment: [u8], rest: [u8]) {
  require pgm.is_comment(comment)

  claim kept_comments(comment + ['\n'] + rest)
    == if is_kept(comment) { comment + ['\n'] + kept_comments(rest) } else { kept_comments(rest) }

  pgm.a_comment_ends_with_its_line(comment, rest)
}

proof fn a_gap_keeps_nothing(gap: [u8], rest: [u8]) {
  require not gap.has('#')

  claim kept_comments(gap + rest) == kept_comments(rest)
}
