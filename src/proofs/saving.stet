part of main

// Whether this is the checksum of a picture's first batches.
spec fn covers<D: Drawing>(checksum: Checksum, picture: D, batches: Int) -> Bool {
  opaque

  every pixels: List<u8> {
    if draws_only(picture, pixels) {
      checksum == seal.checksum_of(pixels[..drawing.batch_start(picture.frame(), batches)])
    }
  }
}

proof fn covers_another_batch<D: Drawing>(
  checksum: Checksum,
  picture: D,
  number: Int,
  batch: [u8],
) {
  claim if covers(checksum, picture, number) and is_batch(picture, number, batch) {
    covers(checksum.after(batch), picture, number + 1)
  }

  spec start = drawing.batch_start(picture.frame(), number)
  spec end = drawing.batch_start(picture.frame(), number + 1)
  prove every pixels: List<u8> {
    if draws_only(picture, pixels) and is_batch(picture, number, batch) {
      seal.checksum_of(pixels[..end]) == seal.checksum_of(pixels[..start]).after(batch)
    }
  } by {
    if draws_only(picture, pixels) and is_batch(picture, number, batch) {
      prove pixels[..end] == pixels[..start] + batch
    }
  }
}

proof fn covers_every_batch(checksum: Checksum, twisted: Twisted) {
  require twisted.pass.wave_count == 1

  claim if covers(checksum, twisted, batch_count(twisted.frame())) {
    checksum == seal.checksum_of(twisted.pixels())
  }
}
