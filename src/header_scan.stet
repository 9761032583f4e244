// Finds where a header ends without keeping any of it, since its comments may be of any length.
part of pgm

// No number in a valid header is larger.
type Number = Int where 0 <= it <= picture.max_side

// What the last byte was a part of.
type Place = start | letter_p | digit_5 | gap | comment | number(Number)

// The number that's being looked for, with those before it.
type Field = width | height(Side) | white(Frame)

pub type HeaderScan { place: Place, field: Field }

pub type NotAHeader {}

pub fn HeaderScan.new() -> HeaderScan { HeaderScan { place: :start, field: :width } }

// Takes a file's next byte. Returns the picture's size if that was the last of its header.
pub fn HeaderScan.add(edit self, byte: u8) -> Frame? fails NotAHeader {
  claim every bytes: List<u8> {
    every at in 0..bytes.size {
      if bytes[at] == byte {
        (old self).outcome(bytes, at)
          == if fails {
            none
          } else if result is some(frame) {
            some((frame, at + 1))
          } else {
            @outcome(bytes, at + 1)
          }
      }
    }
  } by {
    number_follows_gap(bytes, at)
  }

  @place = match @place {
    :start => if byte == 'P' { :letter_p } else { fail NotAHeader {} }
    :letter_p => if byte == '5' { :digit_5 } else { fail NotAHeader {} }
    :comment => if byte == '\n' or byte == '\r' { :gap } else { :comment }
    :gap if digits.has(byte) => with_digit(0, byte)
    :gap | :digit_5 => place_in_gap(byte)
    :number(so_far) if digits.has(byte) => with_digit(so_far, byte)
    :number(whole) => {
      number = Side.of(whole) else fail NotAHeader {}
      match @field {
        :width => @field = :height(number)
        :height(width) => @field = :white(Frame { width, height: number })
        :white(frame) if number == 255 and blanks.has(byte) => return frame
        :white(_) => fail NotAHeader {}
      }

      place_in_gap(byte)
    }
  }

  none
}

fn place_in_gap(byte: u8) -> Place fails NotAHeader {
  if byte == '#' { :comment } else if blanks.has(byte) { :gap } else { fail NotAHeader {} }
}

fn with_digit(so_far: Number, digit: u8) -> Place fails NotAHeader {
  :number(Number.of(10 * so_far + Int(digit) - Int('0')) else fail NotAHeader {})
}
