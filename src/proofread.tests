const entries: List<Entry> = [
  Entry { start: 0, player: :a, length: 5000, audio: "a".bytes },
  Entry { start: 360_000_001, player: :b, length: 999, audio: "b".bytes },
]

const gaps: List<DeadAir> = [DeadAir { before: 1, start: 5000, length: 359_995_001 }]

const heading: Str = "Running order\n\nNo.  Start  End  Player  Title\n"
const first: Str = "  1    0:00:00.000    0:00:05.000  A  DEAD AIR\n"
const silence: Str = "       0:00:05.000  100:00:00.001     DEAD AIR\n"
const second: Str = "  2  100:00:00.001  100:00:01.000  B  Two\n"

fn misprint_in(text: Str) -> Text {
  check(text, entries, gaps) catch e { return e.detail }
  "none"
}

test "a true running order passes, whatever its titles say" {
  expect misprint_in("{heading}{first}{silence}{second}") == "none"
}

test "a wrong number, time or player is noticed" {
  row = each(
    "  3  100:00:00.001  100:00:01.000  B  Two\n",
    "  2  100:00:00.000  100:00:01.000  B  Two\n",
    "  2  0:00:00.001  100:00:01.000  B  Two\n",
    "  2  100:00:00.001  100:00:01.001  B  Two\n",
    "  2  100:00:00.001  100:00:01.000  C  Two\n",
    "  2  100:00:00.001  100:00:01.000\n",
    "\n",
  )
  expect misprint_in("{heading}{first}{silence}{row}") == "item 2 is different in the running order"
}

test "dead air with a wrong time is noticed" {
  row = each(silence.replace("05.000", "05.001"), silence.replace("00.001", "00.000"))
  expect misprint_in("{heading}{first}{row}{second}")
    == "the dead air before item 2 is different in the running order"
}

test "a missing or extra row is noticed" {
  rows = each(
    "{first}{second}",
    "{first}{silence}",
    "{first}{silence}{silence}{second}",
    "{first}{silence}{second}{second}",
  )
  expect misprint_in("{heading}{rows}") == "the running order has the wrong number of lines"
}

test "rows in the wrong order are noticed" {
  expect misprint_in("{heading}{second}{silence}{first}")
    == "item 1 is different in the running order"
}

expect misprint_in("") == "the running order is cut short"
expect misprint_in("{heading}{first}{silence}{second}  3") == "the running order is cut short"
