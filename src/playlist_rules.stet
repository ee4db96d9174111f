// What a playlist says, as README.md describes it. It knows nothing of how the file is parsed.
import csv
import unicode
import ./playlist { Item }
import ./timecode

// The first row that isn't blank has the headings. There's an item for each later one, in order,
// and no other.
pub spec fn is_playlist_of(items: [Item], text: [u8], default_load: Int) -> Bool {
  rows = filled_rows(csv.without_bom(text, true))
  is_one_line_csv(csv.without_bom(text, true))
    and rows.size > 1
    and has_columns(names_in(rows[0]))
    and are_items_of(items, names_in(rows[0]), rows[1..], default_load)
    and fillers_lead_to_pins(items)
}

// Every filler is followed by another, or by a pinned item.
pub spec fn fillers_lead_to_pins(items: [Item]) -> Bool {
  every i in 0..items.size {
    if items[i].timing is :filler(_) { i + 1 < items.size and items[i + 1].timing is not :ordinary }
  }
}

// Its quotes and line endings are well formed, and each row is on one line, even if it's blank.
pub spec fn is_one_line_csv(text: [u8]) -> Bool {
  csv.is_table(text, ',', Size.largest())
    and every row in csv.table_of(text, ',') { is_one_line(row) }
}

pub spec fn is_one_line(row: [List<u8>]) -> Bool {
  every cell in row { not cell.has('\n') and not cell.has('\r') }
}

pub spec fn filled_rows(text: [u8]) -> List<List<List<u8>>> {
  csv.table_of(text, ',').filter(row => not is_blank(row))
}

pub spec fn names_in(headings: [List<u8>]) -> List<List<u8>> {
  headings.map(heading => trimmed(heading).lower_ascii())
}

// A missing or repeated heading could lose a column's marks.
pub spec fn has_columns(names: [List<u8>]) -> Bool {
  has_one(names, "kind")
    and has_one(names, "title")
    and has_one(names, "file")
    and has_one(names, "length")
    and has_one(names, "intro_end")
    and has_one(names, "outro_start")
    and has_one(names, "fade_start")
    and has_one(names, "load")
    and has_at_most_one(names, "start_at")
    and has_at_most_one(names, "min_play")
}

pub spec fn has_one(names: [List<u8>], column: [u8]) -> Bool {
  names.has(column) and has_at_most_one(names, column)
}

spec fn has_at_most_one(names: [List<u8>], column: [u8]) -> Bool {
  every j in 0..names.size {
    every i in 0..j { names[i] != column or names[j] != column }
  }
}

pub spec fn are_items_of(
  items: [Item],
  names: [List<u8>],
  rows: [List<List<u8>>],
  default_load: Int,
) -> Bool {
  items.size == rows.size
    and every i in 0..items.size { is_item_of(items[i], names, rows[i], default_load) }
}

pub spec fn is_blank(row: [List<u8>]) -> Bool {
  every cell in row {
    every char in utf8_chars(cell) { is_blank_char(char) }
  }
}

pub spec fn is_item_of(item: Item, names: [List<u8>], row: [List<u8>], default_load: Int) -> Bool {
  kind = cell(names, row, "kind").lower_ascii()
  intro_end = cell(names, row, "intro_end")
  outro_start = cell(names, row, "outro_start")
  fade_start = cell(names, row, "fade_start")
  start_at = cell(names, row, "start_at")
  min_play = cell(names, row, "min_play")

  row.size == names.size
    and item.title == cell(names, row, "title")
    and item.audio == cell(names, row, "file")
    and timecode.meaning(cell(names, row, "length")) == some(item.length)
    and is_time(item.load, cell(names, row, "load"), default_load)
    and match item.kind {
      :song(marks) => kind == "song"
        and is_time(marks.intro_end, intro_end, 0)
        and is_time(marks.outro_start, outro_start, item.length)
        and is_time(marks.fade_start, fade_start, item.length)
      :link => kind == "link" and intro_end == "" and outro_start == "" and fade_start == ""
    }
    and match item.timing {
      :ordinary => start_at == "" and min_play == ""
      :pinned(start) => timecode.meaning(start_at) == some(start) and min_play == ""
      :filler(least) => start_at == "" and timecode.meaning(min_play) == some(least)
    }
}

pub proof fn has_one_timing(a: Item, b: Item, names: [List<u8>], row: [List<u8>], load: Int) {
  require is_item_of(a, names, row, load), is_item_of(b, names, row, load)
  claim a.timing == b.timing
}

spec fn is_time(ms: Int, text: [u8], if_blank: Int) -> Bool {
  if text == "" { ms == if_blank } else { timecode.meaning(text) == some(ms) }
}

pub spec fn cell(names: [List<u8>], row: [List<u8>], column: [u8]) -> [u8] {
  if names.find_where(name => name == column) is some(at) and at < row.size {
    trimmed(row[at])
  } else {
    []
  }
}

// The cell without any of Unicode's spaces at either end. A real cell is always text that fits in
// memory, but a proof's needn't be.
pub spec fn trimmed(cell: [u8]) -> [u8] {
  if cell.size <= Size.max_items() and cell.utf8() is some(text) {
    unicode.trim(text).bytes
  } else {
    cell
  }
}
