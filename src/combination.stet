// How a combination is written: twists such as "C+30 K-45", with blanks or commas between them.
//
// A twist is its ring's letter, from A at the centre to L at the edge, then + for clockwise or -
// for anticlockwise, and then the degrees.
must not panic

import ./rings { Ring }
import ./shears { max_degrees }
import ./twist { Twist }

// All but the first hold the word that's wrong.
pub type Mistake = empty | bad_ring(Text) | bad_direction(Text) | bad_degrees(Text)

Mistake is Shown {
  fn text(self) -> LogLine {
    match self {
      :empty => "the combination needs at least one twist, such as C+30"
      :bad_ring(word) => "{word}: a twist starts with a ring from A to L, as in C+30"
      :bad_direction(word) => "{word}: the ring needs + or - after it, as in C+30"
      :bad_degrees(word) => "{word}: the angle has to be 1 to {max_degrees} whole degrees"
    }
  }
}

const separators = ascii_set(" \t\r\n,")

pub fn parse(text: Str) -> List<Twist> fails Mistake {
  var twists = List<Twist>()
  for word in text.split_in(separators) {
    if not word.is_empty() { twists.push(parse_twist(word)) }
  }

  if twists.is_empty() { fail :empty }
  twists
}

fn parse_twist(word: Str) -> Twist fails Mistake {
  [letter, ..] = word.bytes else fail :bad_ring(word)
  ring = Ring.of(Int(letter.lower_ascii()) - 'a') else fail :bad_ring(word)
  [_, sign, ..] = word.bytes else fail :bad_direction(word)
  if sign != '+' and sign != '-' { fail :bad_direction(word) }
  degrees = word.bytes[2..].parse_digits(10) else fail :bad_degrees(word)
  if not (1 <= degrees <= max_degrees) { fail :bad_degrees(word) }
  Twist { ring, angle: if sign == '+' { degrees } else { -degrees } }
}
