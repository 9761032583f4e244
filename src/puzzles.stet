// What `lock` and `unlock` do to a file's bytes. main.stet is proved to save just this.
import ./clues { Clue }
import ./pgm
import ./picture { Frame }
import ./safe { after_locking, after_unlocking }
import ./seal { Verdict }
import ./twist { Twist }

pub type Action = lock(Clue?) | unlock

pub spec fn pixels_after(action: Action, frame: Frame, pixels: [u8], twists: [Twist]) -> [u8] {
  match action {
    :lock(_) => after_locking(frame, pixels, twists)
    :unlock => after_unlocking(frame, pixels, twists)
  }
}

// The same header, and the twisted pixels. It's none if the bytes aren't a picture.
pub spec fn file_after(action: Action, bytes: [u8], twists: [Twist]) -> [u8]? {
  (frame, size) = try pgm.header_of(bytes)
  if size + frame.area() != bytes.size { return none }
  bytes[..size] + pixels_after(action, frame, bytes[size..], twists)
}

// The verdict on the picture without these twists: what `lock` reads, or what `unlock` makes.
pub spec fn verdict_after(action: Action, bytes: [u8], twists: [Twist]) -> Verdict? {
  seal.verdict_on(if action is :lock(_) { bytes } else { try file_after(:unlock, bytes, twists) })
}

// So `lock` warns just when undoing that same combination would say "still locked".
pub proof fn lock_foresees_the_verdict(original: [u8], twists: [Twist]) {
  claim if file_after(:lock(none), original, twists) is some(locked) {
    verdict_after(:lock(none), original, twists) == verdict_after(:unlock, locked, twists)
  }

  a_saved_puzzle_unlocks(original, twists)
}

// The verdict goes by the header that was read, since a twisted file has the same one.
pub proof fn verdict_needs_no_reload(action: Action, file: pgm.Pgm, twists: [Twist]) {
  spec bytes = file.header + file.picture.pixels
  spec unlocked = after_unlocking(file.picture.frame, file.picture.pixels, twists)
  spec judged = if action is :lock(_) { file.picture.pixels[..] } else { unlocked }
  claim if file.is_read_from(bytes) {
    verdict_after(action, bytes, twists) == seal.verdict_of(file.header, seal.checksum_of(judged))
  }

  pgm.header_ignores_the_rest(bytes, file.header + judged)
}

// A locked file is always read as a picture again, and unlocks to the first file byte for byte.
pub proof fn a_saved_puzzle_unlocks(original: [u8], twists: [Twist]) {
  claim if file_after(:lock(none), original, twists) is some(locked) {
    file_after(:unlock, locked, twists) == original
  }

  if pgm.header_of(original) is some((frame, size))
      and file_after(:lock(none), original, twists) is some(locked) {
    pgm.header_ignores_the_rest(original, locked)
    safe.unlocking_undoes_locking(frame, original[size..], twists)
  }
}
