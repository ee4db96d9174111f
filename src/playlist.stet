// Reads the night's playlist, which is a CSV file with a row for each item.
import csv
import ./playlist_rules
import ./timecode { Ms }

// Each mark counts from the start of the song. It's sung from intro_end until outro_start.
pub data Marks { intro_end: Ms, outro_start: Ms, fade_start: Ms } where intro_end <= outro_start

// A link is speech from start to end.
pub type Kind = song(Marks) | link

// The name of an audio file, as a cue can hold it.
pub type Audio = Text where is_audio_name(it)

pub data Item { kind: Kind, title: Text, audio: Audio, length: Ms, load: Ms }
  where length > 0, marks_fit(kind, length)

pub data Mistake { message: Text }

fn is_audio_name(name: Str) -> Bool {
  not name.is_empty() and name.bytes.all(byte => byte >= ' ' and byte != 0x7f)
}

fn marks_fit(kind: Kind, length: Ms) -> Bool {
  match kind {
    :song(marks) => marks.outro_start <= length and marks.fade_start <= length
    :link => true
  }
}

// Every column has to be there, so that a misspelled heading can't silently drop its marks.
const columns: List<Text> = [
  "kind", "title", "file", "length", "intro_end", "outro_start", "fade_start", "load",
]

// Returns the items in order. One with a blank loading time gets `default_load`.
pub fn parse(text: Str, default_load: Ms) -> List<Item> {
  claim if succeeds { playlist_rules.is_playlist_of(result, text, default_load) }

  // A file is only refused if it isn't a playlist.
  claim every playlist: List<Item> {
    if playlist_rules.is_playlist_of(playlist, text, default_load) { succeeds }
  }

  items = parse_rows(text, default_load) catch csv.ParseError(e) {
    fail Mistake { message: "line {e.line}: {e.kind.message()}" }
  }

  if items.is_empty() { fail Mistake { message: "there are no items" } }
  items
}

fn parse_rows(text: Str, default_load: Ms) -> List<Item> {
  claim if succeeds { playlist_rules.is_playlist_of(result, text, default_load) }

  spec table = csv.table_of(csv.without_bom(text, true), ',')
  var reader = csv.named_reader(text, ',')
  spec headings = reader.names
  spec rest = reader.remaining()
  reader.rename_columns(name => name.trim().lower_ascii())
  if columns.first_where(column => not reader.names.has(column)) is some(missing) {
    fail Mistake { message: "there's no column named {missing}" }
  }

  var items = List<Item>()
  prove table.size > 0 and table[0] == headings and table[1..] == csv.table_of(rest, ',')

  // The rows that have been read, blank ones included.
  spec var done: List<List<List<u8>>> = []
  while reader.next() {
    invariant reader.names == playlist_rules.names_in(table[0])
    invariant reader.separator_byte() == ',' and not reader.is_exact()
    invariant table[1..] == done + csv.table_of(reader.remaining(), ',')
    invariant playlist_rules.are_items_of(items, reader.names, done, default_load)

    spec done += [reader.row]

    // A spreadsheet saves an empty row as a line of commas.
    if not reader.row.all(value => value.is_blank()) {
      items.push(parse_item(reader, default_load))
    }
  }

  items
}

fn parse_item(row: csv.Reader, default_load: Ms) -> Item {
  proved require row.row.size == row.names.size
  claim if succeeds {
    playlist_rules.is_item_of(result, row.names, row.row, default_load)
  }

  // A row is only refused if it describes no item.
  claim every item: Item {
    if playlist_rules.is_item_of(item, row.names, row.row, default_load) { succeeds }
  }

  audio = Audio.of(cell(row, "file"))
    else fail mistake(row, "file can't be blank or have control characters")
  length = time(row, "length") else fail mistake(row, "length can't be blank")
  if length == 0 { fail mistake(row, "length can't be 0") }

  kind: Kind = match cell(row, "kind").lower_ascii() {
    "song" => :song(parse_marks(row, length))
    "link" => {
      for column in ["intro_end", "outro_start", "fade_start"] {
        if not cell(row, column).is_empty() { fail mistake(row, "a link can't have {column}") }
      }

      :link
    }
    else => fail mistake(row, "kind must be song or link")
  }

  Item { kind, title: cell(row, "title"), audio, length, load: time(row, "load") else default_load }
}

// A blank mark takes the value that allows no overlap.
fn parse_marks(row: csv.Reader, length: Ms) -> Marks {
  intro_end = mark(row, "intro_end", length) else 0
  outro_start = mark(row, "outro_start", length) else length
  fade_start = mark(row, "fade_start", length) else length
  if outro_start < intro_end { fail mistake(row, "outro_start is before intro_end") }
  Marks { intro_end, outro_start, fade_start }
}

fn mark(row: csv.Reader, column: Str, length: Ms) -> Ms? {
  at = try time(row, column)
  if at > length { fail mistake(row, "{column} is past the end of the song") }
  at
}

// Returns none if the cell is blank.
fn time(row: csv.Reader, column: Str) -> Ms? {
  text = cell(row, column)
  if text.is_empty() { return none }
  ms = timecode.parse(text) else fail mistake(row, "{column} {timecode.expected}")
  ms
}

fn cell(row: csv.Reader, column: Str) -> Str {
  claim result == playlist_rules.cell(row.names, row.row, column)

  text = row.get(column) else panic("the columns were checked before any row was read")
  text.trim()
}

fn mistake(row: csv.Reader, problem: Str) -> Mistake {
  Mistake { message: "line {row.line}: {problem}" }
}
