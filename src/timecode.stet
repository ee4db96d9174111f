// Times as people write them. Everywhere else, a time is a whole number of milliseconds.

pub const hour = 3_600_000

// Any time that a user gives: a length, a mark, a loading time, a pinned time, a min_play or the
// breath. The delay in a cue has at most nine digits, and can be a length plus a loading time, or
// the whole wait for a pinned time. So each is kept under 100 hours.
pub type Ms = Int where 0 <= it < 100 * hour

pub const expected: Str = "must be a time such as 2.5, 3:35 or 1:02:03.040, under 100 hours"

// The milliseconds that a person means by [[H:]M:]S[.mmm], or none if the text isn't in that form.
pub spec fn meaning(text: [u8]) -> Int? {
  (clock, fraction) = text.cut('.')
  ms = if fraction is some(digits) { try fraction_ms(digits) } else { 0 }
  fields = clock.parts(':')
  first = try fields[0].parse_digits(10)
  match fields.size {
    1 => first * 1000 + ms
    2 => first * 60_000 + (try sixtieths(fields[1])) * 1000 + ms
    3 => first * 3_600_000
      + (try sixtieths(fields[1])) * 60_000
      + (try sixtieths(fields[2])) * 1000
      + ms
    else => none
  }
}

spec fn sixtieths(field: [u8]) -> Int? {
  number = try field.parse_digits(10)
  if field.size == 2 and number < 60 { number } else { none }
}

spec fn fraction_ms(digits: [u8]) -> Int? {
  number = try digits.parse_digits(10)
  match digits.size {
    1 => number * 100
    2 => number * 10
    3 => number
    else => none
  }
}

// Returns a time such as 1:02:03.040.
pub fn format(ms: Int) -> Text {
  require ms >= 0
  claim meaning(result) == some(ms)

  minutes = ms / 60_000 % 60
  seconds = ms / 1000 % 60
  fraction = ms % 1000

  // Each item has six times to print or check, and `zero_pad` would allocate for every field.
  var text = ""
  text.reserve(16)
  text.add_int(ms / hour)
  add_two_digits(edit text, ':', minutes)
  add_two_digits(edit text, ':', seconds)
  add_two_digits(edit text, '.', fraction / 10)
  text.push(digit(fraction % 10))
  text
}

fn add_two_digits(edit text: Text, separator: Ascii, number: Int) {
  require 0 <= number < 100

  text.push(separator)
  text.push(digit(number / 10))
  text.push(digit(number % 10))
}

fn digit(number: Int) -> Ascii {
  require 0 <= number < 10

  u8(number) + '0'
}

// Reads [[H:]M:]S[.mmm], as in 2.5, 3:35 or 1:02:03.040. Nothing is rounded, so a time that's finer
// than a millisecond is refused.
pub fn parse(text: Str) -> Ms? {
  claim if result is some(ms) { meaning(text) == some(ms) }
  claim if meaning(text) is some(ms) and ms < 360_000_000 { result is not none }

  (clock, fraction) = text.cut('.')
  var seconds = 0
  for index, field in clock.split(':').list() {
    number = try u32.of(try field.parse_digits(10))
    if index > 2 or (index > 0 and (field.size != 2 or number >= 60)) { return none }
    seconds = seconds * 60 + number
  }

  digits = fraction else "0"
  if not (1 <= digits.size <= 3) { return none }
  Ms.of(seconds * 1000 + Int(try digits.pad_end(3, '0').parse_digits(10)))
}
