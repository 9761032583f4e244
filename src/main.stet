// The command line, and all of the program's input and output.

// This covers every module and library that the program calls.
must not panic

import cli
import cores
import file_changes { Writer }
import io
import parallel
import system
import terminal
import unix { Terminal }
import ./combination
import ./drawing { Drawing, batch_count, draw_batch, is_batch }
import ./passes { Twisted }
import ./pgm { Pgm }
import ./picture { Frame, Picture, Side }
import ./portrait { Portrait }
import ./preview
import ./puzzles { Action }
import ./safe { Plan }
import ./seal { Checksum }
import ./twist { Twist }

const size_without_terminal = 72

// A picture with a longer header is only slower to load.
const usual_header_limit = 4096

// A preview reads fewer than this more quickly than it could start another core.
const pixels_worth_a_core = 3_000_000

// A toy safe that scrambles a picture by twisting its rings.
// A twist such as C+30 turns ring C clockwise by 30 degrees. The rings go from A at the centre to L
// at the edge, and the angles from -90 to +90.
type Command =
  | portrait(Sitting)  // draw a made-up portrait
  | lock(Twisting)     // twist a picture's rings
  | unlock(Twisting)   // undo the same combination, last twist first
  | show(Showing)      // preview a picture in the terminal

data Sitting {
  out: cli.File,      // where to save it, as a PGM picture
  size: Side = 1000,  // its width and height in pixels
  seed: Int = 1,      // each number gives another sitter
}

data Twisting {
  input: cli.File,     // a PGM picture
  twists: List<Text>,  // the combination, such as C+30 K-45
  out: cli.File,       // where to save the result
}

data Showing {
  input: cli.File,  // a PGM picture
  size: Side?,      // the most columns to use (default: what fits the terminal)
}

Command is cli.Cli
Sitting is cli.Cli { out as "-o --out OUT" }
Twisting is cli.Cli { input as "IN", twists as "TWIST", out as "-o --out OUT" }
Showing is cli.Cli { input as "IN" }

// Each case holds the message for the user.
type Failure = bad_input(Text) | write_failed(Text)

fn main() -> u8 {
  command = cli.read<Command>("ringsafe") catch e { return cli.report(e) }
  run(command) catch failure {
    return match failure {
      :bad_input(message) => report(2, message)
      :write_failed(message) => report(3, message)
    }
  }
}

fn report(exit_code: u8, message: Str) -> u8 {
  io.report(exit_code, "ringsafe: {system.unquoted_line(message)}")
}

// Returns the exit code.
fn run(command: Command) -> u8 fails Failure {
  match command {
    :portrait(options) => draw_portrait(options)
    :lock(twisting) => _ = twist_file(:lock, twisting)
    :unlock(twisting) => return announce(twist_file(:unlock, twisting))
    :show(showing) => show(showing)
  }

  0
}

fn draw_portrait(options: Sitting) fails Failure {
  sitter = Portrait(options.size, options.seed)
  _ = save(
    options.out.path(),
    (edit out) => {
      checksum = write_picture(edit out, seal.header(sitter.frame(), Checksum {}), sitter).checksum
      out.rewrite(0, seal.header(sitter.frame(), checksum))
      checksum
    },
    add => {
      // The seal has to come first, so all the pixels are drawn before any is written.
      picture = drawing.whole(sitter)
      var checksum = Checksum {}
      checksum.add(picture.pixels)
      Pgm { header: seal.header(picture.frame, checksum), picture }.write(add)
      checksum
    },
  )
}

fn read_combination(twisting: Twisting) -> List<Twist> fails Failure {
  combination.parse(twisting.twists.join(" ")) catch e { fail :bad_input("{e}") }
}

// Returns the verdict on what it saved.
fn twist_file(action: Action, twisting: Twisting) -> seal.Verdict fails Failure {
  // What's saved is the file that was read, twisted as the definition says.
  claim before save_twisted(path, header, twisted) {
    last read_combination returned twists
      and last load_and_plan returned loaded
      and puzzles.file_after(action, loaded.0.header + loaded.0.picture.pixels, twists)
        is some(bytes)
      and header + twisted.pixels() == bytes
      and path == twisting.out.path()
  }

  claim before load_and_plan(source, _) { source.path() == twisting.input.path() }
  claim before save_twisted(path, _, _) {
    any io.is_same_file(a, b) returned is_same {
      a == twisting.input.path() and b == path and not is_same
    }
  }

  claim if succeeds { save_twisted returned _ }
  claim never uses files except [files.read, save_twisted]

  given = read_combination(twisting)
  twists = if action == :lock { copy given } else { safe.undoing(given) }
  (input, output) = (twisting.input.path(), twisting.out.path())

  // Otherwise a slip in the combination would scramble the only copy.
  is_in_place = io.is_same_file(input, output) catch e { fail :bad_input("{e}") }
  if is_in_place { fail :bad_input("IN and OUT have to be different files") }

  (loaded, plan) = load_and_plan(twisting.input, twists)
  var file = loaded
  prove if action == :unlock {
    safe.after_locking(file.picture.frame, file.picture.pixels, twists)
      == safe.after_unlocking(file.picture.frame, file.picture.pixels, given)
  } by {
    safe.undoing_unlocks(file.picture.frame, file.picture.pixels, given, twists)
  }

  last_pass = plan.make_all_but_last(edit file.picture)
  checksum = save_twisted(output, file.header, Twisted(last_pass, file.picture))
  seal.check(file.header, checksum)
}

// This goes to standard error, since the picture may have gone to standard output.
fn announce(verdict: seal.Verdict) -> u8 {
  match verdict {
    :opened => io.report(0, "Click! The safe is open.")
    :still_locked => io.report(1, "The safe is still locked. Your attempt has been saved.")
    :unsealed => 0
  }
}

fn show(showing: Showing) fails Failure {
  size = showing.size else size_to_fit_terminal()
  (frame, dots) = load_shrunk(showing.input, size)
  palette = terminal.palette(:output)
  io.with_stdout(add => preview.write(frame, dots, palette, add)) catch e {
    fail :write_failed("{e}")
  }
}

// Leaves a row for the rings' letters, and one for the prompt.
fn size_to_fit_terminal() -> Side {
  :ok(columns, rows) = Terminal.size(:output) else return size_without_terminal
  height = Side.of(rows) else return size_without_terminal
  Side.of(min(columns, 2 * (height - 2))) else size_without_terminal
}

// Planning needs only the picture's size, so the other cores do it while the pixels are read.
fn load_and_plan(source: cli.File, twists: [Twist]) -> (Pgm, Plan) fails Failure {
  claim if succeeds {
    result.1.frame == result.0.picture.frame and result.1.twists == twists
  }

  claim if succeeds {
    result.0.is_read_from(result.0.header + result.0.picture.pixels)
  }

  claim never uses files except [files.read]

  quick = with_pixels_unread(source, (file, frame, _) => {
    // A larger picture gets huge pages without asking, and a smaller one isn't worth one.
    if 500_000 <= frame.area() <= 4_000_000 { cores.use_huge_pages() }
    (read, plan) = parallel.both_complete(() => read_in_parts(file), () => Plan(frame, twists))
    if read.picture.frame != frame { fail Irregular {} }
    (read, plan)
  })

  if take quick is some(both) { return both }
  file = load(source)
  plan = Plan(file.picture.frame, twists)
  (file, plan)
}

// Returns the picture's size and its preview's dots, usually without holding its pixels.
fn load_shrunk(source: cli.File, size: Side) -> (Frame, Picture) fails Failure {
  quick = with_pixels_unread(source, (file, frame, header_size) => {
    dots = preview.fit(frame, size)
    (frame, shrink_in_parts(file, frame, header_size, dots))
  })

  if take quick is some(both) { return both }
  file = load(source)
  (file.picture.frame, preview.shrunk(file.picture, size))
}

// Has each core read and shrink some of a picture's rows.
fn shrink_in_parts(file: io.File, frame: Frame, header_size: Size, dots: Frame) -> Picture
    fails io.Error | Irregular {
  require dots.width <= frame.width
    and dots.height <= frame.height
    and header_size <= usual_header_limit

  count = frame.area().ceil_div(pixels_worth_a_core)
  parts = cores.map(List.filled_by(count, part => part), part => {
    (first, end) = (part * dots.height / count, (part + 1) * dots.height / count)
    preview.shrink_rows(frame, dots, first, end, (at, edit piece) => {
      if file.read_at(header_size + at, edit piece) < piece.size { fail Irregular {} }
    })
  })

  prove every part in 0..count {
    parts[part].size == ((part + 1) * dots.height / count - part * dots.height / count) * dots.width
  }

  var pixels = List<u8>()
  for part, rows in parts {
    invariant pixels.size == part * dots.height / count * dots.width

    pixels.extend(rows)
  }

  Picture { frame: dots, pixels }
}

// A file that can't be read a part at a time.
type Irregular {}

// Opens a picture, and passes `f` its size and its header's. Returns none if anything is out of the
// ordinary, such as a pipe, a long header, damage or a file that changes. `load` then reads it, or
// says what's wrong.
inline fn with_pixels_unread<T: Owned>(
  source: cli.File,
  f: fn(io.File, Frame, Size) -> T fails io.Error | Irregular,
) -> T? {
  {
    // Opening a named pipe and closing it again would upset its writer.
    if io.stat(source.path())?.kind != :file { return none }
    file = io.open(source.path())
    file.fail_if_changed(() => {
      (frame, header) = read_header(file)
      f(file, frame, header.size)
    })
  } catch _ {
    none
  }
}

// Reads an ordinary file. It reads the header for itself, so that one claim covers all the reads.
fn read_in_parts(file: io.File) -> Pgm fails io.Error | Irregular {
  // Every byte is kept, unless something changes the file meanwhile.
  claim every contents: List<u8> {
    if succeeds and io.holds(file.name, contents) { result.is_read_from(contents) }
  }

  claim if succeeds { result.is_read_from(result.header + result.picture.pixels) }
  claim never uses files except [files.read]

  (frame, header) = read_header(file)
  pixels = file.read_exact(header.size, frame.area()) else fail Irregular {}
  proof pgm.header_ignores_the_rest(header, header + pixels)
  Pgm { header, picture: Picture { frame, pixels } }
}

inline fn read_header(file: io.File) -> (Frame, List<u8>) fails io.Error | Irregular {
  size = file.size()
  start = file.read_exact(0, min(size, usual_header_limit)) else fail Irregular {}
  (frame, header_size) = pgm.locate_pixels(start, size) catch _ { fail Irregular {} }
  proof pgm.header_ignores_the_rest(start, start[..header_size])
  (frame, copy start[..header_size])
}

fn load(source: cli.File) -> Pgm fails Failure {
  // Every byte is kept.
  claim if succeeds {
    any io.read(path, _) returned bytes { path == source.path() and result.is_read_from(bytes) }
  }

  bytes = io.read(source.path()) catch e { fail :bad_input("{e}") }
  pgm.decode(bytes) catch damage { fail :bad_input("\"{source.text()}\": {damage.message}") }
}

fn save_twisted(path: Path, header: [u8], twisted: Twisted) -> Checksum fails Failure {
  proved require twisted.pass.wave_count == 1
  claim before write_picture<Twisted>(_, first, picture) {
    first == header and identical(picture, twisted)
  }

  claim before write_in_order(first, picture, _) { first == header and identical(picture, twisted) }
  claim if succeeds {
    write_picture<Twisted> returned _ or write_in_order returned _
  }

  claim before file_changes.save_by_writer(to, _, _) { to == path }
  claim before io.save_or_print(to, _) { to == path }

  save(
    path,
    (edit out) => write_picture(edit out, header, twisted).checksum,
    add => write_in_order(header, twisted, add),
  )
}

// Saves a file in the first way, or in the second if it's a pipe or a device. A save that fails or
// is cut short leaves the old file as it was.
inline fn save(
  path: Path,
  to_file: fn(edit Writer) -> Checksum fails io.Error,
  to_pipe: fn(fn([u8]) fails io.Error) -> Checksum fails io.Error,
) -> Checksum fails Failure {
  var checksum = Checksum {}, has_begun = false
  file_changes.save_by_writer(path, (edit out) => {
    has_begun = true
    checksum = to_file(edit out)
  }) catch refusal {
    if has_begun { fail :write_failed("{refusal}") }
    io.save_or_print(path, add => { checksum = to_pipe(add) }) catch e { fail :write_failed("{e}") }
  }

  checksum
}

// Whether these bytes are a certain piece of a picture's file: its header, and then its batches.
spec fn is_piece<D: Drawing>(header: [u8], picture: D, number: Int, bytes: [u8]) -> Bool {
  if number == 0 { bytes == header } else { is_batch(picture, number - 1, bytes) }
}

// How many of those pieces have been written, and the checksum of their pixels.
data Written { pieces: Size = 0, checksum: Checksum = Checksum {} }

// Writes a picture as it's drawn. One core writes each batch, while the rest draw the next.
fn write_picture<D: Drawing>(edit out: Writer, header: [u8], picture: D) -> Written fails io.Error {
  // Every piece is written once and in order, and nothing else is.
  claim if succeeds { result.pieces == 1 + batch_count(picture.frame()) }
  claim never uses files except [write_piece]

  var written = Written {}, drawn = List<u8>(), next = List<u8>()
  write_piece(edit out, edit written, header, picture, header)
  draw_batch(picture, 0, edit drawn)
  for number in 1..batch_count(picture.frame()) {
    invariant written.pieces == number and is_batch(picture, number - 1, drawn)

    _ = parallel.both_complete(
      () => write_piece(edit out, edit written, header, picture, drawn),
      () => draw_batch(picture, number, edit next),
    )
    swap(edit drawn, edit next)
  }

  write_piece(edit out, edit written, header, picture, drawn)
  written
}

fn write_piece<D: Drawing>(
  edit out: Writer,
  edit written: Written,
  header: [u8],
  picture: D,
  piece: [u8],
) fails io.Error {
  proved require is_piece(header, picture, written.pieces, piece)
  claim before Writer.add(_, bytes) { bytes == piece and Writer.add never called }
  claim if succeeds {
    Writer.add returned _ and written.pieces == old written.pieces + 1
  }

  claim never uses files except [Writer.add, Writer.flush]

  out.add(piece)
  if written.pieces > 0 {
    written.checksum.add(piece)

    // This spares the pixels a copy into a buffer that would keep growing.
    out.flush()
  }

  written.pieces += 1
}

// The same for a pipe, which may have to wait, and so can't be written beside the drawing.
fn write_in_order(header: [u8], picture: Twisted, add: fn([u8]) fails io.Error) -> Checksum
    fails io.Error {
  claim before pass_on(bytes, _) { is_piece(header, picture, pass_on.calls.size, bytes) }
  claim if succeeds {
    pass_on.calls.size == 1 + batch_count(picture.frame()) and pass_on never failed
  }

  pass_on(header, add)
  var checksum = Checksum {}, drawn = List<u8>()
  for number in 0..batch_count(picture.frame()) {
    invariant pass_on.calls.size == number + 1 and pass_on never failed

    draw_batch(picture, number, edit drawn)
    checksum.add(drawn)
    pass_on(drawn, add)
  }

  checksum
}

// A claim can name this function's calls, and not a closure's.
fn pass_on(bytes: [u8], add: fn([u8]) fails io.Error) fails io.Error { add(bytes) }
