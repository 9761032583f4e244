// What `lock` and `unlock` do to a file's bytes. main.stet is proved to save just this.
import ./clues { Clue }
import ./pgm
import ./picture { Frame, Picture }
import ./safe { after_locking, after_unlocking }
import ./seal { Verdict }
import ./twist { Twist }

pub type Action = lock(Clue?) | unlock

pub spec fn pixels_after(action: Action, frame: Frame, pixels: [u8], twists: [Twist]) -> [u8] {
  match action {
    :lock(_) => after_locking(frame, pixels, twists)
    :unlock => after_unlocking(frame, pixels, twists)
  }
}

// The header is the same, apart from a clue. It's none if `lock` would give it a second.
pub spec fn header_after(action: Action, header: [u8], was: [u8], now: [u8]) -> [u8]? {
  match action {
    :lock(clue) => clues.after_locking(header, clue, seal.checksum_of(was))
    :unlock => clues.after_unlocking(header, seal.checksum_of(now))
  }
}

// That header, and the twisted pixels. It's none too if the bytes aren't a picture.
pub spec fn file_after(action: Action, bytes: [u8], twists: [Twist]) -> [u8]? {
  opaque

  (frame, size) = try pgm.header_of(bytes)
  if size + frame.area() != bytes.size { return none }
  pixels = pixels_after(action, frame, bytes[size..], twists)
  (try header_after(action, bytes[..size], bytes[size..], pixels)) + pixels
}

// The verdict on the picture without these twists: what `lock` reads, or what `unlock` makes.
pub spec fn verdict_after(action: Action, bytes: [u8], twists: [Twist]) -> Verdict? {
  seal.verdict_on(if action is :lock(_) { bytes } else { try file_after(:unlock, bytes, twists) })
}

// Whether locking leaves a picture with the same checksum. It always does if no pixel changes.
pub spec fn seems_idle(picture: Picture, twists: [Twist]) -> Bool {
  claim if after_locking(picture.frame, picture.pixels, twists) == picture.pixels { result }

  locked = after_locking(picture.frame, picture.pixels, twists)
  seal.checksum_of(locked) == seal.checksum_of(picture.pixels)
}

// So `lock` warns of the seal just when undoing that same combination would say "still locked".
pub proof fn lock_foresees_the_verdict(original: [u8], clue: Clue?, twists: [Twist]) {
  claim if file_after(:lock(clue), original, twists) is some(locked) {
    verdict_after(:lock(clue), original, twists) == verdict_after(:unlock, locked, twists)
  }

  a_saved_puzzle_unlocks(original, clue, twists)
}

// A twisted file is read as the header and the pixels that it was made of.
pub proof fn a_twisted_file_reads_back(
  action: Action,
  header: [u8],
  frame: Frame,
  was: [u8],
  twists: [Twist],
) {
  require pgm.is_file(header + was, header, frame, was)

  spec now = pixels_after(action, frame, was, twists)
  claim if header_after(action, header, was, now) is some(saved) {
    file_after(action, header + was, twists) == saved + now
      and pgm.is_file(saved + now, saved, frame, now)
  } else {
    file_after(action, header + was, twists) is none
  }

  pgm.header_ignores_the_rest(header + was, header)
  match action {
    :lock(clue) => clues.locking_keeps_a_header(header, frame, clue, seal.checksum_of(was))
    :unlock => clues.unlocking_keeps_a_header(header, frame, seal.checksum_of(now))
  }

  if header_after(action, header, was, now) is some(saved) {
    pgm.header_ignores_the_rest(saved, saved + now)
  }
}

// A locked file is always read as a picture again, and unlocks to the first file byte for byte.
pub proof fn a_saved_puzzle_unlocks(original: [u8], clue: Clue?, twists: [Twist]) {
  claim if file_after(:lock(clue), original, twists) is some(locked) {
    file_after(:unlock, locked, twists) == original
  }

  if pgm.is_picture(original) and pgm.header_of(original) is some((frame, size)) {
    (header, pixels) = (original[..size], original[size..])
    pgm.header_ignores_the_rest(original, header)
    a_twisted_file_reads_back(:lock(clue), header, frame, pixels, twists)
    if clues.after_locking(header, clue, seal.checksum_of(pixels)) is some(locked) {
      safe.unlocking_undoes_locking(frame, pixels, twists)
      clues.unlocking_undoes_locking(
        header,
        clue,
        seal.checksum_of(pixels),
        seal.checksum_of(pixels),
      )
    }
  }
}

// `lock` saves just the clue that it's given, or else keeps the picture's. It only refuses a
// second. Either way, the pixels are what the twists alone make of them.
pub proof fn a_puzzle_has_its_clue(original: [u8], clue: Clue?, twists: [Twist]) {
  require pgm.is_picture(original)

  spec had = clues.clue_on(original)
  claim (file_after(:lock(clue), original, twists) is none)
    == (clue is not none and had is not none)
  claim if file_after(:lock(clue), original, twists) is some(puzzle) {
    clues.clue_on(puzzle) == if clue is some(given) { some(given[..]) } else { had }
  }

  claim if file_after(:lock(clue), original, twists) is some(puzzle) {
    pgm.header_of(original) is some((frame, size))
      and pgm.header_of(puzzle) is some((new_frame, new_size))
      and new_frame == frame
      and puzzle[new_size..] == after_locking(frame, original[size..], twists)
  }

  if pgm.header_of(original) is some((frame, size)) {
    (header, pixels) = (original[..size], original[size..])
    a_twisted_file_reads_back(:lock(clue), header, frame, pixels, twists)
    clues.locking_gives_the_clue(header, clue, seal.checksum_of(pixels))
  }
}

// A guess keeps a puzzle's clue, unless its pixels have the checksum of those that were locked, or
// would have opened that picture's seal.
pub proof fn a_wrong_guess_keeps_the_clue(
  original: [u8],
  clue: Clue,
  twists: [Twist],
  guess: [Twist],
) {
  claim if pgm.header_of(original) is some((_, size))
      and file_after(:lock(clue), original, twists) is some(puzzle)
      and file_after(:unlock, puzzle, guess) is some(attempt)
      and pgm.header_of(attempt) is some((_, new_size))
      and seal.checksum_of(attempt[new_size..]) != seal.checksum_of(original[size..])
      and seal.verdict_on(attempt) != :opened {
    clues.clue_on(attempt) == clue
  }

  if pgm.is_picture(original) and pgm.header_of(original) is some((frame, size)) {
    (header, pixels) = (original[..size], original[size..])
    locked = after_locking(frame, pixels, twists)
    tried = after_unlocking(frame, locked, guess)
    pgm.header_ignores_the_rest(original, header)
    a_twisted_file_reads_back(:lock(clue), header, frame, pixels, twists)
    if clues.after_locking(header, clue, seal.checksum_of(pixels)) is some(saved) {
      a_twisted_file_reads_back(:unlock, saved, frame, locked, guess)
      clues.locking_gives_the_clue(header, clue, seal.checksum_of(pixels))
      clues.a_new_clue_stays(header, clue, seal.checksum_of(pixels), seal.checksum_of(tried))
    }
  }
}
