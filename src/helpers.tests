// What the tests of several modules share.
import random
import ./picture { Frame, Picture }

// A picture of random greys, which is always the same for a seed.
pub fn noise(width: Int, height: Int, seed: Int = 0) -> Picture {
  var rng = random.new(seed)
  Picture { frame: Frame { width, height }, pixels: rng.bytes(width * height) }
}

// The ring that a pixel is in. It follows the words of README.md, and calls nothing of rings.stet.
pub fn plain_ring(x: Int, y: Int, width: Int, height: Int) -> Int {
  distance = F64((x - width / 2).pow(2) + (y - height / 2).pow(2)).sqrt()
  (distance * 24.0 / F64(min(width, height))).floor().to_int_clamped(0, 11)
}
