// Locks and unlocks a picture by twisting its rings.
import ./picture { Coordinate, Picture, Point }
import ./rings { Band, Ring, Run }
import ./shears { Angle, Shears }
import ./walks { walk }

// A turn of one ring.
pub data Twist { ring: Ring, angle: Angle }

// Returns the twist that undoes this one.
pub fn Twist.inverse(self) -> Twist { Twist { ring: @ring, angle: -@angle } }

pub fn lock(edit picture: Picture, twists: [Twist]) {
  var spare = copy picture
  for twist in twists { apply(edit picture, twist, edit spare) }
}

pub fn unlock(edit picture: Picture, twists: [Twist]) {
  var spare = copy picture
  for twist in reverse twists { apply(edit picture, twist.inverse(), edit spare) }
}

// Draws the twisted picture on the spare one, and then exchanges the two.
fn apply(edit picture: Picture, twist: Twist, edit spare: Picture) {
  require spare.frame == picture.frame

  // Each place fetches its pixel, by going through the shears backwards. So a row is written by
  // just one core, and in order.
  band = Band.new(picture.frame, twist.ring)
  backwards = Shears.new(picture.frame, -twist.angle)
  spare.pixels.parallel_chunks(picture.frame.width, (start, edit row) => {
    draw_row(picture, band, backwards, start / picture.frame.width, edit row)
  })

  swap(edit picture, edit spare)
}

fn draw_row(source: Picture, band: Band, backwards: Shears, y: Coordinate, edit row: [u8]) {
  proved require band.frame == source.frame and backwards.frame == source.frame
  proved require y < source.frame.height and row.size == source.frame.width

  start = source.frame.index(Point { x: 0, y })
  row.copy_from(source.pixels[start..start + row.size])
  (left, right) = band.runs(y)
  for run in [left, right] {
    for x in run.start..run.end {
      row[x] = source.pixels[source.frame.index(walk(band, backwards, Point { x, y }))]
    }
  }
}
