// Reads the night's playlist, which is a CSV file with a row for each item.
import csv
import unicode
import ./playlist_rules
import ./timecode { Ms }

// Each mark counts from the start of the song. It's sung from intro_end until outro_start.
pub data Marks { intro_end: Ms, outro_start: Ms, fade_start: Ms } where intro_end <= outro_start

// A link is speech from start to end.
pub type Kind = song(Marks) | link

pub type Timing =
  | ordinary
  | pinned(start: Ms)     // It starts at this time, counted from the start of the stream.
  | filler(min_play: Ms)  // It may be cut or left out, to suit the next pinned item.

// The name of an audio file, as a cue can hold it.
pub type Audio = Text where is_audio_name(it)

pub data Item {
  kind: Kind,
  title: Text,
  audio: Audio,
  length: Ms,
  load: Ms,
  timing: Timing = :ordinary,
  line: Size,  // Where its row begins in the playlist.
} where length > 0, marks_fit(kind, length), timing_fits(timing, kind, length)

// Returns the item as it's played if it stops at `length`. Any later mark moves to there.
pub fn Item.cut_to(self, length: Ms) -> Item {
  kind: Kind = match @kind {
    :song(marks) => :song(Marks {
      intro_end: min(marks.intro_end, length),
      outro_start: min(marks.outro_start, length),
      fade_start: min(marks.fade_start, length),
    })
    :link => :link
  }

  Item { ..self, kind, length }
}

pub data Mistake { message: Text }

fn is_audio_name(name: Str) -> Bool {
  not name.is_empty() and name.bytes.all(byte => byte >= ' ' and byte != 0x7f)
}

fn marks_fit(kind: Kind, length: Ms) -> Bool {
  match kind {
    :song(marks) => marks.outro_start <= length and marks.fade_start <= length
    :link => true
  }
}

fn timing_fits(timing: Timing, kind: Kind, length: Ms) -> Bool {
  if timing is :filler(min_play) { kind is :song(_) and min_play <= length } else { true }
}

// Each of these has to be there, so that a misspelled heading can't silently drop its marks.
const columns: List<Text> = [
  "kind", "title", "file", "length", "intro_end", "outro_start", "fade_start", "load",
]

const optional_columns: List<Text> = ["start_at", "min_play"]

// A row of the playlist, with the names of its columns.
type Row { names: [Text], cells: [Text], line: Size }

// Returns the items in order. One with a blank loading time gets `default_load`.
pub fn parse(text: Str, default_load: Ms) -> List<Item> {
  claim if succeeds { playlist_rules.is_playlist_of(result, text, default_load) }

  // A file is only refused if it isn't a playlist.
  claim every playlist: List<Item> {
    if playlist_rules.is_playlist_of(playlist, text, default_load) { succeeds }
  }

  spec rows = playlist_rules.filled_rows(csv.without_bom(text, true))
  var reader = csv.reader(text, ',')
  headings: List<Text> = if next_filled_row(edit reader) { reader.row } else { [] }
  names = column_names(headings)

  var items = List<Item>()
  while next_filled_row(edit reader) {
    invariant playlist_rules.is_one_line_csv(reader.remaining())
      == playlist_rules.is_one_line_csv(csv.without_bom(text, true))
    invariant rows[items.size + 1..] == playlist_rules.filled_rows(reader.remaining())
    invariant every i in 0..items.size {
      playlist_rules.is_item_of(items[i], names, rows[i + 1], default_load)
    }

    invariant every i in 1..items.size {
      if items[i - 1].timing is :filler(_) { items[i].timing is not :ordinary }
    }

    item = parse_item(Row { names, cells: reader.row, line: reader.line }, default_load)

    // Any other reading of the file gives these rows the same timings, so it has the same mistake.
    prove every playlist: List<Item> {
      if playlist_rules.is_playlist_of(playlist, text, default_load) and items.size > 0 {
        items.size < playlist.size
          and playlist[items.size].timing == item.timing
          and playlist[items.size - 1].timing == items[items.size - 1].timing
      }
    } by {
      at = items.size
      prove rows[at + 1] == reader.row
      playlist_rules.has_one_timing(playlist[at], item, names, rows[at + 1], default_load)
      playlist_rules.has_one_timing(playlist[at - 1], items[at - 1], names, rows[at], default_load)
    }

    if item.timing is :ordinary { check_no_filler_awaits_a_pin(items) }
    items.push(item)
  }

  check_no_filler_awaits_a_pin(items)
  if items.is_empty() { fail Mistake { message: "there are no items" } }
  items
}

// Only a pinned item can end a run of fillers. So this is called with the items so far wherever
// something else comes next, which is an ordinary item or the end of the file.
fn check_no_filler_awaits_a_pin(items: [Item]) {
  claim fails == (items.last()?.timing is some(:filler(_)))

  last_other = items.find_last_where(item => item.timing is not :filler(_))
  filler = items.get(if last_other is some(at) { at + 1 } else { 0 }) else return
  fail Mistake {
    message: "line {filler.line}: a song with min_play has to come directly before a pinned item",
  }
}

spec fn is_usable(reader: csv.Reader) -> Bool {
  reader.separator_byte() == ','
    and not reader.is_exact()
    and not reader.has_failed()
    and reader.names.size == 0
    and reader.max_cells == Size.largest()
}

// Calls `next_one_line_row` until it finds one that isn't blank, and returns false if there's none.
// A spreadsheet saves a blank row as a line of commas.
fn next_filled_row(edit reader: csv.Reader) -> Bool {
  proved require is_usable(reader)
  spec rows = playlist_rules.filled_rows((old reader).remaining())
  spec is_one_line_csv = playlist_rules.is_one_line_csv((old reader).remaining())
  claim if is_one_line_csv { succeeds }
  claim if succeeds {
    is_usable(reader) and playlist_rules.is_one_line_csv(reader.remaining()) == is_one_line_csv
  }

  claim if succeeds and result {
    rows == [reader.row] + playlist_rules.filled_rows(reader.remaining())
  }

  claim if succeeds and not result { rows.size == 0 and is_one_line_csv }

  loop {
    invariant is_usable(reader)
      and playlist_rules.is_one_line_csv(reader.remaining()) == is_one_line_csv
    invariant playlist_rules.filled_rows(reader.remaining()) == rows

    if not next_one_line_row(edit reader) { return false }
    if not reader.row.all(value => value.is_blank()) { return true }
  }
}

// Returns false at the end of the file. Fails if the row is malformed, or has a line break in it.
fn next_one_line_row(edit reader: csv.Reader) -> Bool {
  has_row = reader.next() catch e { fail malformed_row(e, reader.line) }
  if has_row { check_one_line(reader.row, reader.line) }
  has_row
}

fn malformed_row(fault: csv.ParseError, row_line: Size) -> Mistake {
  problem = "line {fault.line}: {fault.kind.message()}"

  // A malformed row has no cells to look in. But a row only reaches a later line by a line break
  // inside quotes, and a lone CR is a line break too. The stray quote may be far above the fault,
  // so the line where the row begins is named first.
  has_line_break = fault.line > row_line or fault.kind is :bare_cr
  Mistake {
    message: if has_line_break { "line {row_line}: {line_break} ({problem})" } else { problem },
  }
}

const line_break: Str = "a cell can't have a line break, so look for a stray quote"

// A stray quote takes everything up to the next one into its cell, and that can be well-formed CSV.
fn check_one_line(cells: [Text], line: Size) {
  claim succeeds == playlist_rules.is_one_line(cells)

  if cells.any(text => text.has('\n') or text.has('\r')) {
    fail Mistake { message: "line {line}: {line_break}" }
  }
}

fn column_names(headings: [Text]) -> List<Text> {
  claim succeeds == playlist_rules.has_columns(playlist_rules.names_in(headings))
  claim if succeeds { result == playlist_rules.names_in(headings) }

  names = headings.map(heading => name_of(heading))
  for column in columns { check_column(names, column) }
  for column in optional_columns {
    if names.has(column) { check_column(names, column) }
  }

  names
}

fn name_of(heading: Str) -> Text {
  claim result == playlist_rules.trimmed(heading).lower_ascii()

  unicode.trim(heading).lower_ascii()
}

fn check_column(names: [Text], column: Str) {
  claim succeeds == playlist_rules.has_one(names, column)

  first = names.find_where(name => name == column)
    else fail Mistake { message: "there's no column named {column}" }
  if names.find_last_where(name => name == column) != first {
    fail Mistake { message: "two columns are named {column}" }
  }
}

fn parse_item(row: Row, default_load: Ms) -> Item {
  claim if succeeds {
    playlist_rules.is_item_of(result, row.names, row.cells, default_load)
  }

  // A row is only refused if it describes no item.
  claim every item: Item {
    if playlist_rules.is_item_of(item, row.names, row.cells, default_load) { succeeds }
  }

  if row.cells.size != row.names.size {
    fail mistake(row, "a row has a different number of cells than the header")
  }

  audio = Audio.of(cell(row, "file"))
    else fail mistake(row, "file can't be blank or have control characters")
  length = time(row, "length") else fail mistake(row, "length can't be blank")
  if length == 0 { fail mistake(row, "length can't be 0") }

  kind: Kind = match cell(row, "kind").lower_ascii() {
    "song" => :song(parse_marks(row, length))
    "link" => {
      for column in ["intro_end", "outro_start", "fade_start"] {
        if not cell(row, column).is_empty() { fail mistake(row, "a link can't have {column}") }
      }

      :link
    }
    else => fail mistake(row, "kind must be song or link")
  }

  load = time(row, "load") else default_load
  timing = parse_timing(row, kind, length)
  Item { kind, title: cell(row, "title"), audio, length, load, timing, line: row.line }
}

fn parse_timing(row: Row, kind: Kind, length: Ms) -> Timing {
  start_at = time(row, "start_at")
  min_play = time(row, "min_play")
    else return if start_at is some(start) { :pinned(start) } else { :ordinary }

  if kind is :link { fail mistake(row, "a link can't have min_play") }
  if start_at is not none { fail mistake(row, "a pinned item can't have min_play") }
  if min_play > length { fail mistake(row, "min_play is longer than the song") }
  :filler(min_play)
}

// A blank mark takes the value that allows no overlap.
fn parse_marks(row: Row, length: Ms) -> Marks {
  intro_end = mark(row, "intro_end", length) else 0
  outro_start = mark(row, "outro_start", length) else length
  fade_start = mark(row, "fade_start", length) else length
  if outro_start < intro_end { fail mistake(row, "outro_start is before intro_end") }
  Marks { intro_end, outro_start, fade_start }
}

fn mark(row: Row, column: Str, length: Ms) -> Ms? {
  at = try time(row, column)
  if at > length { fail mistake(row, "{column} is past the end of the song") }
  at
}

// Returns none if the cell is blank.
fn time(row: Row, column: Str) -> Ms? {
  text = cell(row, column)
  if text.is_empty() { return none }
  ms = timecode.parse(text) else fail mistake(row, "{column} {timecode.expected}")
  ms
}

// An optional column that isn't there is blank.
fn cell(row: Row, column: Str) -> Str {
  claim result == playlist_rules.cell(row.names, row.cells, column)

  at = row.names.find_where(name => name == column) else return ""
  unicode.trim(row.cells[at])
}

fn mistake(row: Row, problem: Str) -> Mistake { Mistake { message: "line {row.line}: {problem}" } }
