// What `lock` and `unlock` do to a file's bytes. main.stet is proved to save just this.
import ./pgm
import ./picture { Frame }
import ./safe { after_locking, after_unlocking }
import ./twist { Twist }

pub type Action = lock | unlock

pub spec fn pixels_after(action: Action, frame: Frame, pixels: [u8], twists: [Twist]) -> [u8] {
  match action {
    :lock => after_locking(frame, pixels, twists)
    :unlock => after_unlocking(frame, pixels, twists)
  }
}

// The same header, and the twisted pixels. It's none if the bytes aren't a picture.
pub spec fn file_after(action: Action, bytes: [u8], twists: [Twist]) -> [u8]? {
  (frame, size) = try pgm.header_of(bytes)
  if size + frame.area() != bytes.size { return none }
  bytes[..size] + pixels_after(action, frame, bytes[size..], twists)
}

// A locked file is always read as a picture again, and unlocks to the first file byte for byte.
pub proof fn a_saved_puzzle_unlocks(original: [u8], twists: [Twist]) {
  claim if file_after(:lock, original, twists) is some(locked) {
    file_after(:unlock, locked, twists) == original
  }

  if pgm.header_of(original) is some((frame, size))
      and file_after(:lock, original, twists) is some(locked) {
    pgm.header_ignores_the_rest(original, locked)
    safe.unlocking_undoes_locking(frame, original[size..], twists)
  }
}
