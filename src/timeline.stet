// Shows what the old reader found in a night's cue files.
import unicode
import ./legacy { Entry }
import ./timecode

pub fn text(entries: [Entry]) -> Text {
  var rows: List<List<Text>> = [["Start", "End", "Player", "File"]]
  for entry in entries {
    rows.push([
      timecode.format(entry.start),
      timecode.format(entry.start + entry.length),
      entry.player.letter(),
      entry.audio.utf8_lossy(),
    ])
  }

  unicode.format_table(rows, [:right, :right])
}
