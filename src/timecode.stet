// Times as people write them. Everywhere else, a time is a whole number of milliseconds.

pub const hour = 3_600_000

// Returns a time such as 1:02:03.040.
pub fn format(ms: Int) -> Text {
  require ms >= 0

  minutes = ms / 60_000 % 60
  seconds = ms / 1000 % 60
  "{ms / hour}:{minutes.zero_pad(2)}:{seconds.zero_pad(2)}.{(ms % 1000).zero_pad(3)}"
}

expect format(0) == "0:00:00.000"
expect format(3_599_999) == "0:59:59.999"
expect format(3_723_040) == "1:02:03.040"
expect format(360_000_000) == "100:00:00.000"
