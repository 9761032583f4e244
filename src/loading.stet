// Reads a picture from a file, in parts if it can.
part of main

// A longer header takes more than one read.
const usual_header_limit = 4096

// A preview reads fewer than this more quickly than it could start another core.
const pixels_worth_a_core = 3_000_000

// Reads a picture, and plans these twists of it.
fn load_and_plan(source: cli.File, twists: [Twist]) -> (Pgm, Plan) fails Failure {
  claim if succeeds { is_read_and_planned(result.0, result.1, twists) }
  claim never uses files except [files.read]

  plan_while_loading(source, twists, (take file) => file)
}

// The same, and takes the pixels' checksum before the planning has ended.
fn load_with_checksum_and_plan(source: cli.File, twists: [Twist]) -> (Pgm, Checksum, Plan)
    fails Failure {
  claim if succeeds { is_read_and_planned(result.0, result.2, twists) }
  claim if succeeds { result.1 == seal.checksum_of(result.0.picture.pixels) }
  claim never uses files except [files.read]

  ((file, checksum), plan) = plan_while_loading(source, twists, (take read) => {
    taken = Checksum.of(read.picture.pixels)
    (read, taken)
  })

  (file, checksum, plan)
}

spec fn is_read_and_planned(file: Pgm, plan: Plan, twists: [Twist]) -> Bool {
  file.is_read_from(file.header + file.picture.pixels)
    and plan.frame == file.picture.frame
    and plan.twists == twists
}

// Planning needs only the picture's size, so the other cores do it while this one reads the picture
// and passes it to `f`.
inline fn plan_while_loading<T: Owned>(
  source: cli.File,
  twists: [Twist],
  f: pure fn(take Pgm) -> T,
) -> (T, Plan) fails Failure {
  quick = with_pixels_unread(source, (file, frame, _) => {
    if budget.suits_huge_pages(frame.area(), courses.round_count(twists)) { cores.use_huge_pages() }
    parallel.both_complete(
      () => {
        read = read_in_parts(file)
        if read.picture.frame != frame { fail Irregular {} }
        f(read)
      },
      () => Plan(frame, twists),
    )
  })

  if take quick is some(both) { return both }
  file = load(source)
  frame = file.picture.frame
  (f(file), Plan(frame, twists))
}

fn load_picture(source: cli.File) -> Pgm fails Failure {
  claim if succeeds { result.is_read_from(result.header + result.picture.pixels) }

  // Both ways are proved to keep every byte.
  claim if succeeds {
    (last read_in_parts returned parts and parts == result)
      or (last load returned whole and whole == result)
  }

  claim before read_in_parts(file) { file.name == source.path().display() }
  claim before load(given) { given.path() == source.path() }
  claim never uses files except [files.read]

  with_pixels_unread(source, (file, _, _) => read_in_parts(file)) else load(source)
}

// Returns the picture's size and its preview's dots, usually without holding its pixels.
fn load_shrunk(source: cli.File, size: Side) -> (Frame, Picture) fails Failure {
  quick = with_pixels_unread(source, (file, frame, header_size) => {
    dots = preview.fit(frame, size)
    (frame, shrink_in_parts(file, frame, header_size, dots))
  })

  if take quick is some(both) { return both }
  file = load(source)
  (file.picture.frame, preview.shrunk(file.picture, size))
}

// Has each core read and shrink some of a picture's rows.
fn shrink_in_parts(file: io.File, frame: Frame, header_size: Size, dots: Frame) -> Picture
    fails io.Error | Irregular {
  require dots.width <= frame.width and dots.height <= frame.height

  count = frame.area().ceil_div(pixels_worth_a_core)
  parts = cores.map(List.filled_by(count, part => part), part => {
    (first, end) = (part * dots.height / count, (part + 1) * dots.height / count)
    preview.shrink_rows(frame, dots, first, end, (at, edit piece) => {
      if file.read_at(header_size + at, edit piece) < piece.size { fail Irregular {} }
    })
  })

  prove every part in 0..count {
    parts[part].size == ((part + 1) * dots.height / count - part * dots.height / count) * dots.width
  }

  var pixels = List<u8>()
  for part, rows in parts {
    invariant pixels.size == part * dots.height / count * dots.width

    pixels.extend(rows)
  }

  Picture { frame: dots, pixels }
}

// A file that can't be read a part at a time.
type Irregular {}

// Opens a picture, and passes `f` its size and its header's. A damaged one is refused unread, since
// it may be of any size. Returns none if it can't be read in parts, as with a pipe or a file that
// changes. `load` then reads it, or says what's wrong.
inline fn with_pixels_unread<T: Owned>(
  source: cli.File,
  f: fn(io.File, Frame, Size) -> T fails io.Error | Irregular | Damage,
) -> T? fails Failure {
  {
    // Opening a named pipe and closing it again would upset its writer.
    if io.stat(source.path())?.kind != :file { return none }
    file = io.open(source.path())
    file.fail_if_changed(() => {
      (frame, header) = read_header(file)
      f(file, frame, header.size)
    })
  } catch e {
    match e {
      Damage(damage) => fail refusal_of(source, damage)
      else => none
    }
  }
}

// Reads an ordinary file. It reads the header for itself, so that one claim covers all the reads.
fn read_in_parts(file: io.File) -> Pgm fails io.Error | Irregular | Damage {
  // Every byte is kept, unless something changes the file meanwhile.
  claim every contents: List<u8> {
    if succeeds and io.holds(file.name, contents) { result.is_read_from(contents) }
  }

  // Nor is a valid picture called damaged.
  claim every contents: List<u8> {
    if fails Damage and io.holds(file.name, contents) { not pgm.is_picture(contents) }
  }

  claim if succeeds { result.is_read_from(result.header + result.picture.pixels) }
  claim never uses files except [files.read]

  (frame, header) = read_header(file)
  pixels = file.read_exact(header.size, frame.area()) else fail Irregular {}
  proof pgm.header_ignores_the_rest(header, header + pixels)
  Pgm { header, picture: Picture { frame, pixels } }
}

inline fn read_header(file: io.File) -> (Frame, List<u8>) fails io.Error | Irregular | Damage {
  size = file.size()
  var start = file.read_exact(0, min(size, usual_header_limit)) else fail Irregular {}
  while start.size < size and pgm.ends_in_header(start) {
    invariant start.size >= min(size, usual_header_limit)
    invariant every contents: List<u8> {
      if io.holds(file.name, contents) { contents.size == size and contents.starts_with(start) }
    }

    start = file.read_exact(0, min(size, 2 * start.size)) else fail Irregular {}
  }

  prove every contents: List<u8> {
    if io.holds(file.name, contents) and pgm.is_picture(contents) {
      pgm.header_of(start) is some((frame, header_size)) and header_size + frame.area() == size
    }
  } by {
    pgm.start_is_enough(contents, start)
  }

  (frame, header_size) = pgm.locate_pixels(start, size)
  proof pgm.header_ignores_the_rest(start, start[..header_size])
  (frame, copy start[..header_size])
}

fn load(source: cli.File) -> Pgm fails Failure {
  // Every byte is kept.
  claim if succeeds {
    any io.read(path, _) returned bytes { path == source.path() and result.is_read_from(bytes) }
  }

  bytes = io.read(source.path()) catch e { fail :bad_input("{e}") }
  pgm.decode(bytes) catch damage { fail refusal_of(source, damage) }
}

fn refusal_of(source: cli.File, damage: Damage) -> Failure {
  :bad_input("\"{source.text()}\": {damage.message}")
}
