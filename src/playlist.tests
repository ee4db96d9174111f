import random
import ./samples { filler_header, header, link, pinned, timed_header }

fn problem_with(text: Str) -> Text {
  _ = parse(text, 2000) catch e { return e.message }
  "none"
}

test "a song and a link are read" {
  rows = "song,\"Tide, Rising\",a.flac,3:35,0:12.5,3:20,3:25,4\nlink,Zoë,zoë 1.wav,14,,,,\n"
  marks = Marks { intro_end: 12_500, outro_start: 200_000, fade_start: 205_000 }
  expect parse("{header}{rows}", 2000) == [
    Item {
      kind: :song(marks),
      title: "Tide, Rising",
      audio: "a.flac",
      length: 215_000,
      load: 4000,
      line: 2,
    },
    Item { kind: :link, title: "Zoë", audio: "zoë 1.wav", length: 14_000, load: 2000, line: 3 },
  ]
}

test "a song with no marks is sung throughout, and has no fade" {
  expect parse("{header}song,,a,10,,,,0", 2000) == [
    Item {
      kind: :song(Marks { intro_end: 0, outro_start: 10_000, fade_start: 10_000 }),
      title: "",
      audio: "a",
      length: 10_000,
      load: 0,
      line: 2,
    },
  ]
}

test "a spreadsheet's file is read, with its columns in any order" {
  text = "\u{feff}Load, File,Notes,Title,Kind,Length,fade_start,outro_start,intro_end\r\n"
    + ",,,,,,,,\r\n1, a ,retake,Ann,Link, 5 ,,,\r\n"
  expect parse(text, 2000)
    == [Item { kind: :link, title: "Ann", audio: "a", length: 5000, load: 1000, line: 3 }]
}

test "a blank row is skipped, whatever its width, and even above the headings" {
  blank = each("  \n", ",,,\n", ",,,,,,,\n", ",,,,,,,,,,\n")
  row = "link,Ann,a,5,,,,\n"
  text = each("{blank}{header}{row}", "{header}{blank}{row}", "{header}{row}{blank}")
  line = if text.ends_with(row) { 3 } else { 2 }
  expect parse(text, 2000) == parse("{header}{row}", 2000).map(item => Item { ..item, line })
}

test "other columns may share a heading" {
  expect parse("Notes,notes,{header}retake,too quiet,link,Ann,a,5,,,,\n", 2000)
    == [Item { kind: :link, title: "Ann", audio: "a", length: 5000, load: 2000, line: 2 }]
}

test "any kind of space around a cell or a heading is dropped" {
  space = each("\t", "\u{a0}", "\u{202f}", "\u{3000}")
  text = "{header}song,Tide,a b.flac,10,1,,,\n"
  column = each(0..columns.size)
  for at in 0..2 {
    var rows = csv.rows(text, ',')
    rows[at][column] = "{space}{rows[at][column]}{space}"
    expect parse(rows.map(row => row.join(",")).join("\n"), 2000) == parse(text, 2000)
  }
}

test "a file's name doesn't keep a no-break space, and can't be just that" {
  expect parse("{header}link,,a.wav\u{a0},5,,,,", 2000)[0].audio == "a.wav"
  expect problem_with("{header}link,,\u{a0},5,,,,")
    == "line 2: file can't be blank or have control characters"
}

test "a mistake in a row is reported with its line" {
  (row, problem) = each(
    ("advert,,a,10,,,,", "kind must be song or link"),
    ("song,,,10,,,,", "file can't be blank or have control characters"),
    ("song,,a\tb,10,,,,", "file can't be blank or have control characters"),
    ("song,,\"a\nEND\",10,,,,", "a cell can't have a line break, so look for a stray quote"),
    ("song,,a,,,,,", "length can't be blank"),
    ("song,,a,0,,,,", "length can't be 0"),
    ("song,,a,10,10.001,,,", "intro_end is past the end of the song"),
    ("song,,a,10,,10.001,,", "outro_start is past the end of the song"),
    ("song,,a,10,,,10.001,", "fade_start is past the end of the song"),
    ("song,,a,10,5,4.999,,", "outro_start is before intro_end"),
    ("link,,a,10,,,8,", "a link can't have fade_start"),
  )
  expect problem_with("{header}link,,a,1,,,,\n{row}\n") == "line 3: {problem}"
}

test "a quote that's closed on a later line doesn't swallow the rows between" {
  rows = "song,\"Heroes,a.flac,3:00,,,,\nlink,Ann,ann.wav,5,,,,\nsong,Blue 12\",b.flac,7:00,,,,\n"
  expect problem_with("{header}{rows}") == "line 2: {line_break}"
}

test "a cell may have commas" {
  note = "\"Retake, if you can, since it's quiet\""
  expect parse("notes,{header}{note},link,\"a,b,c,d,e,f,g,h,i,j\",a,5,,,,\n", 2000).size == 1
}

test "no cell may have a line break, even in the headings or a row that's otherwise blank" {
  var rows = csv.rows("notes,{header},link,Ann,a,5,,,,\n,,,,,,,,\n", ',')
  at = each(0..3)
  column = each(0..9)
  rows[at][column] = "\"{rows[at][column]}{each("\n", "\r", "\r\n")}\""
  expect problem_with(rows.map(row => row.join(",")).join("\n")) == "line {at + 1}: {line_break}"
}

test "a line break is traced to where its row begins, even if the row is malformed" {
  (rows, problem) = each(
    ("link,\"A,a,5,,,,\n\nlink,\"B\",b,5,,,,", "line 4: there's text after a cell's closing quote"),
    ("link,A\rB,a,5,,,,", "line 2: a CR isn't followed by an LF"),
  )
  expect problem_with("{header}{rows}\n") == "line 2: {line_break} ({problem})"
}

expect problem_with("{header}link,\"A,a,5,,,,\nlink,B,b,5,,,,\n") == "line 2: a quote isn't closed"

test "an item's line counts the blank lines above it" {
  rows = "link,Ann,a,5,,,,\r\n\r\n\nlink,,b,5,,,,\n"
  expect parse("{header}{rows}", 2000).map(item => item.line) == [2, 5]
}

test "a time that can't be read isn't taken as blank" {
  expect problem_with("{header}song,,a,10,soon,,,") == "line 2: intro_end {timecode.expected}"
  expect problem_with("{header}song,,a,10,,,,-1") == "line 2: load {timecode.expected}"
}

expect problem_with("") == "there's no column named kind"
expect problem_with(header) == "there are no items"
expect problem_with(header.replace("load", "laod")) == "there's no column named load"

expect problem_with("{header}song,,a,10")
  == "line 2: a row has a different number of cells than the header"

expect problem_with(header.replace("load", "load,Load") + "link,,a,1,,,,1,9")
  == "two columns are named load"

test "start_at pins a song or a link, and a blank doesn't" {
  rows = "link,,a,5,,,,,0\nsong,,b,5,,,,, \nsong,,c,5,,,,,1:00:00.001\n"
  expect parse("{timed_header}{rows}", 2000).map(item => item.timing)
    == [:pinned(0), :ordinary, :pinned(3_600_001)]
}

expect problem_with("{timed_header}link,,a,5,,,,,noon") == "line 2: start_at {timecode.expected}"
expect problem_with("Start_At,{timed_header},link,,a,5,,,,,") == "two columns are named start_at"

const filler_row: Str = "song,,a,10,,,,,,5\n"
const ordinary_row: Str = "song,,a,10,,,,,,\n"
const pinned_row: Str = "link,,a,10,,,,,60,\n"

test "min_play makes a filler, from 0 to the song's length" {
  rows = "song,,a,10,,,,,,0\n\nsong,,a,10,,,,,,10\n{pinned_row}"
  expect parse("{filler_header}{rows}", 2000).map(item => item.timing)
    == [:filler(0), :filler(10_000), :pinned(60_000)]
}

test "min_play is a mistake on a link, on a pinned item or above the length" {
  (row, problem) = each(
    ("link,,a,10,,,,,,0", "a link can't have min_play"),
    ("song,,a,10,,,,,30,0", "a pinned item can't have min_play"),
    ("song,,a,10,,,,,,10.001", "min_play is longer than the song"),
    ("song,,a,10,,,,,,half", "min_play {timecode.expected}"),
  )
  expect problem_with("{filler_header}{row}\n{pinned_row}") == "line 2: {problem}"
}

test "the first filler that doesn't lead to a pinned item is named, before any later mistake" {
  earlier = each("{filler_row}{pinned_row}", "{ordinary_row}{ordinary_row}", "\n\n")
  later = each("", "{ordinary_row}{pinned_row}", "{ordinary_row}nonsense\n")
  expect problem_with("{filler_header}{earlier}{filler_row.repeat(each(1, 2))}{later}")
    == "line 4: a song with min_play has to come directly before a pinned item"
}

expect problem_with("min_play,{header}0,song,,a,10,,,,").starts_with("line 2: a song with min_play")
expect problem_with("min_play,{filler_header},{pinned_row}") == "two columns are named min_play"

// Returns the item's cells, in the order of `columns` and then `optional_columns`.
fn cells_of(item: Item) -> List<Text> {
  (kind, marks): (Text, List<Text>) = match item.kind {
    :song(at) =>
      ("song", [at.intro_end, at.outro_start, at.fade_start].map(ms => timecode.format(ms)))
    :link => ("link", ["", "", ""])
  }

  start: List<Text> = [kind, item.title, item.audio, timecode.format(item.length)]
  start_at = if item.timing is :pinned(ms) { timecode.format(ms) } else { "" }
  min_play = if item.timing is :filler(ms) { timecode.format(ms) } else { "" }
  start + marks + [timecode.format(item.load), start_at, min_play]
}

// The claims take the library's word for how a file splits into cells.
test "any playlist reads back in any order of columns, or is refused for a title's line break" (
  first: Item,
  others: List<Item>,
  seed: u32,
  line_ending: csv.LineEnding,
) {
  keeps_line_breaks = each(false, true)
  var items = List<Item>(), line = 2
  for item in [first] + others {
    title = if keeps_line_breaks {
      item.title
    } else {
      item.title.replace("\n", "").replace("\r", "")
    }

    // Spaces around a cell are dropped, so these names have none.
    items.push(Item { ..item, title: "({title})", audio: "({item.audio})", line })
    line += 1
    if item.timing is :filler(_) {
      items.push(Item { ..pinned(item.length, link(1)), line })
      line += 1
    }
  }

  headings = columns + optional_columns
  var order = List.filled_by(headings.size, at => at), rng = random.new(seed)
  rng.shuffle(edit order)

  var writer = csv.Writer.for_programs(',', line_ending)
  for row in [headings] + items.map(item => cells_of(item)) {
    writer.write_row(order.map(at => row[at]))
  }

  text = writer.take_text()
  if items.first_where(item => item.title.has('\n') or item.title.has('\r')) is some(broken) {
    expect problem_with(text) == "line {broken.line}: {line_break}"
  } else {
    expect parse(text, 2000) == items
  }
}

test "a damaged playlist is read or refused, without a panic" (position: u8, byte: u8?) {
  var bytes = concat([header, "song,\"é\",a,1:03:35,0:12.5,3:20,3:25,4\nlink,Ann,b,14,,,,\n"])
  at = Int(position) % bytes.size
  if byte is some(new) { bytes[at] = new } else { bytes.truncate(at) }
  _ = problem_with(bytes.utf8_lossy())
}

test "no two stray quotes can lose an item, wherever they are" {
  text = "{header.trim()},notes\nsong,Tide,a,9,1,,,,\n\nlink,,b,5,,,,2,ok\nlink,Ann,c,5,,,,,\n"
  for second in 0..=text.size {
    for first in 0..=second {
      damaged = "{text[..first]}\"{text[first..second]}\"{text[second..]}"
      items = parse(damaged, 2000) catch _ { continue }
      expect items.map(item => item.audio).join("") == "abc"
    }
  }
}

// What might be typed in a cell, or between two rows.
table Scrawl | typed: Str {
  nothing    | ""
  word       | "x"
  ditto      | "\""
  quoted     | "\"x,\"\"\""
}

table Ending | typed: Str {
  lf         | "\n"
  crlf       | "\r\n"
  cr         | "\r"
}

// A line has an item or only commas, and then up to three notes, so it may be short of cells.
data Line { is_item: Bool, notes: (Scrawl, Scrawl?, Scrawl?), ending: Ending }

fn Line.text(self, number: Int) -> Text {
  var text = if @is_item { "link,,{number},5,,,," } else { ",,,,,,," }
  for note in [some(@notes.0), @notes.1, @notes.2] {
    if note is some(scrawl) { text.add(",{scrawl.typed}") }
  }

  text
}

// This knows nothing of CSV. It goes by the lines that a presenter sees in an editor.
test "every line of an accepted playlist is exactly one item, unless it's blank" (
  lines: List<Line>,
) {
  headings = header.trim() + ",notes".repeat(each(1..=3))

  // A long playlist nearly always has some mistake, so each few lines are tried by themselves.
  for from in 0..lines.size {
    var text = "{headings}\nlink,,2,5,,,,{",".repeat(headings.count("notes"))}\n", filled = "2"
    for at, line in lines[from..].first_items(4) {
      typed = line.text(at + 3)
      text.add("{typed}{line.ending.typed}")
      if not typed.replace(",", "").is_empty() { filled.add(" {at + 3}") }

      items = parse(text, 2000) catch _ { continue }
      expect items.map(item => item.audio).join(" ") == filled
      expect items.map(item => "{item.line}").join(" ") == filled
    }
  }
}
