// Reads the running order's table back from its text. A library lays it out and proves nothing
// about it, so this is how its times are known to have come through.
import ./legacy { Entry }
import ./output_rules
import ./running_order { DeadAir }
import ./timecode

pub data Misprint { detail: Text }

// Fails unless the text has a line for each of these entries and gaps, and for nothing else.
pub fn check(text: Str, entries: [Entry], gaps: [DeadAir]) {
  claim if succeeds {
    output_rules.lists_items(text, entries) and output_rules.lists_dead_air(text, gaps)
  }

  lines = text.split('\n').list()
  if lines.size < 4 or lines[lines.size - 1] != "" {
    fail Misprint { detail: "the running order is cut short" }
  }

  rows = lines[3..lines.size - 1]
  item_rows = rows.filter(row => not is_dead_air(row))
  gap_rows = rows.filter(row => is_dead_air(row))
  prove lines == text.parts('\n')
  prove rows == output_rules.rows_of(text)
  prove item_rows == rows.filter(row => not output_rules.is_dead_air_row(row))
  prove gap_rows == rows.filter(row => output_rules.is_dead_air_row(row))
  prove item_rows == output_rules.rows_of(text).filter(row => not output_rules.is_dead_air_row(row))
  prove gap_rows == output_rules.rows_of(text).filter(row => output_rules.is_dead_air_row(row))
  if item_rows.size != entries.size or gap_rows.size != gaps.size {
    fail Misprint { detail: "the running order has the wrong number of lines" }
  }

  for at, entry in entries {
    invariant every i in 0..at { output_rules.is_row_of_item(item_rows[i], i + 1, entries[i]) }

    if not shows_item(item_rows[at], at + 1, entry) {
      fail Misprint { detail: "item {at + 1} is different in the running order" }
    }
  }

  for at, gap in gaps {
    invariant every i in 0..at { output_rules.is_row_of_gap(gap_rows[i], gaps[i]) }

    if not shows_gap(gap_rows[at], gap) {
      fail Misprint {
        detail: "the dead air before item {gap.before + 1} is different in the running order",
      }
    }
  }
}

fn is_dead_air(row: Str) -> Bool {
  claim result == output_rules.is_dead_air_row(row)

  row.words().get(2) == "DEAD"
}

fn shows_item(row: Str, number: Int, entry: Entry) -> Bool {
  claim if result { output_rules.is_row_of_item(row, number, entry) }

  [printed_number, start, end, player, ..] = row.words().list() else return false
  printed_number == "{number}"
    and shows_time(start, entry.start)
    and shows_time(end, entry.start + entry.length)
    and player == entry.player.letter()
}

fn shows_gap(row: Str, gap: DeadAir) -> Bool {
  claim if result { output_rules.is_row_of_gap(row, gap) }

  [start, end, "DEAD", "AIR"] = row.words().list() else return false
  shows_time(start, gap.start) and shows_time(end, gap.start + gap.length)
}

fn shows_time(word: Str, ms: Int) -> Bool { word == timecode.format(ms) }
