// Keeps a wrong guess from replacing an *open picture*, which is one that matches its own seal.
part of main

const header_piece_size = 65_536

type WouldReplaceOpenPicture {}

// Fails if the file that a wrong guess would replace holds an open picture, or can't be read.
fn spare_open_picture(path: Path, hold: Hold) fails Failure | WouldReplaceOpenPicture {
  claim every contents: List<u8> {
    if is_ordinary_file(path) returned true and io.holds(path.display(), contents) {
      if seal.verdict_on(contents) == :opened { fails } else { never fails WouldReplaceOpenPicture }
    }
  }

  claim if succeeds { is_ordinary_file(path) returned _ }
  claim before io.open(_) { is_ordinary_file(path) returned true }
  claim never uses files except [files.read]

  if not is_ordinary_file(path) { return }
  is_open = {
    file = io.open(path)
    file.fail_if_changed(() => holds_open_picture(file, hold))
  } catch e {
    fail :write_failed("{e}")
  }

  if is_open { fail WouldReplaceOpenPicture {} }
}

// A link to one counts. A pipe or a device doesn't, and mustn't be read.
fn is_ordinary_file(path: Path) -> Bool fails Failure {
  claim if succeeds {
    any io.stat(asked) returned found { asked == path and result == (found?.kind == :file) }
  }

  stat = io.stat(path) catch e { fail :write_failed("{e}") }
  stat?.kind == :file
}

// It holds only a piece of the file at a time, even of its header.
fn holds_open_picture(file: io.File, hold: Hold) -> Bool fails io.Error {
  claim every contents: List<u8> {
    if succeeds and io.holds(file.name, contents) {
      result == (seal.verdict_on(contents) == :opened)
    }
  } by {
    if pgm.header_of(contents) is some((_, size)) {
      seal.a_match_is_a_seal(contents[..size], seal.checksum_of(contents[size..]))
    }
  }

  header_size = find_pixels(file, hold) else return false

  // With no seal, there's no need to read the pixels.
  if check_seal(file, header_size, Checksum {}, hold) == :unsealed { return false }
  check_seal(file, header_size, checksum_from(file, header_size, hold), hold) == :opened
}

// Returns where a picture's pixels start, or none if the file isn't a valid picture.
fn find_pixels(file: io.File, hold: Hold) -> Size? fails io.Error {
  claim every contents: List<u8> {
    if succeeds and io.holds(file.name, contents) {
      if result is some(start) {
        pgm.is_picture(contents) and pgm.header_of(contents) is some((_, size)) and size == start
      } else {
        not pgm.is_picture(contents)
      }
    }
  }

  var input = file.reader(), scan = pgm.HeaderScan()
  prove every contents: List<u8> { scan.outcome(contents, 0) == pgm.header_of(contents) } by {
    pgm.a_scan_finds_the_header(contents)
  }

  while input.fill(1) > 0 {
    invariant input.name == file.name and input.end == system.no_limit
    invariant every contents: List<u8> {
      if io.holds(file.name, contents) {
        input.position() <= contents.size
          and scan.outcome(contents, input.position()) == pgm.header_of(contents)
      }
    }

    if input.position() % header_piece_size == 0 and hold.has_signal() {
      fail file.error(:canceled)
    }

    found = scan.add(input.buffered()[0]) catch _ { return none }
    input.skip(1)
    if found is some(frame) {
      if input.position() + frame.area() != file.size() { return none }
      return input.position()
    }
  }

  prove every contents: List<u8> { scan.outcome(contents, contents.size) is none } by {
    pgm.a_scan_needs_more_bytes(scan, contents)
  }

  none
}

// Like `seal.check`, for a header in a file. The pieces overlap, so each seal is whole in one.
fn check_seal(file: io.File, header_size: Size, checksum: Checksum, hold: Hold) -> seal.Verdict
    fails io.Error {
  claim every contents: List<u8> {
    if succeeds and io.holds(file.name, contents) and header_size <= contents.size {
      result == seal.verdict_of(contents[..header_size], checksum)
    }
  }

  var verdict = seal.Verdict.unsealed, at = 0
  spec var searched = 0
  while at < header_size {
    invariant verdict != :opened and 0 <= searched <= header_size
    invariant searched == if at == 0 { 0 } else { min(at + seal.whole_size, header_size) }
    invariant every contents: List<u8> {
      if io.holds(file.name, contents) and header_size <= contents.size {
        verdict == seal.verdict_of(contents[..searched], checksum)
      }
    }

    if hold.has_signal() { fail file.error(:canceled) }
    size = min(header_piece_size + seal.whole_size, header_size - at)
    piece = file.read_exact(at, size) else fail file.error(:changed)
    prove every contents: List<u8> {
      if io.holds(file.name, contents) and header_size <= contents.size {
        found = seal.verdict_of(piece, checksum)
        seal.verdict_of(contents[..at + size], checksum)
          == if found == :unsealed { verdict } else { found }
      }
    } by {
      if header_size <= contents.size {
        seal.verdict_of_parts(contents[..at + size], searched, at, checksum)
      }
    }

    spec searched = at + size
    match seal.check(piece, checksum) {
      :opened => return :opened
      :still_locked => verdict = :still_locked
      :unsealed => {}
    }

    at += header_piece_size
  }

  verdict
}

fn checksum_from(file: io.File, start: Size, hold: Hold) -> Checksum fails io.Error {
  claim every contents: List<u8> {
    if succeeds and io.holds(file.name, contents) and start <= contents.size {
      result == seal.checksum_of(contents[start..])
    }
  }

  var input = file.reader(start), checksum = Checksum {}
  while input.fill(1) > 0 {
    invariant every contents: List<u8> {
      if io.holds(file.name, contents) and start <= contents.size {
        start <= input.position() <= contents.size
          and checksum == seal.checksum_of(contents[start..input.position()])
      }
    }

    if hold.has_signal() { fail file.error(:canceled) }
    checksum.add(input.buffered())
    input.skip(input.buffered().size)
  }

  checksum
}
