// The new writer of cue files, and a check of their names. legacy/cues.h describes the format.
import crc
import ./legacy { CueFile, Entry, Unreadable }
import ./output_rules
import ./schedule { Slot }
import ./timecode

// A file's cues come between its CUES line and its MORE or END line.
const lines_above_cues = 1
const lines_below_cues = 1

// The slots have to be in the order of their starts.
pub fn encode(slots: [Slot]) -> List<CueFile> {
  var files = List<CueFile>(), lines = "", previous_start = 0, checksum = u32(0)
  for at, slot in slots {
    delay = slot.start - previous_start
    lines.add("{slot.player.letter()} {delay} {slot.item.length} {slot.item.audio}\n")
    previous_start = slot.start

    next = slots.get(at + 1)
    if next is some(following) and hour_of(following.start) == hour_of(slot.start) { continue }

    var text = "CUES 1\n{lines}{if next is none { "END" } else { "MORE" }} "
    text.add("{crc.crc32(checksum, text).hex(8)}\n")
    checksum = crc.crc32(checksum, text)
    files.push(CueFile { name: file_name(slot.start), contents: text.into_bytes() })

    lines.clear()
  }

  files
}

// The old reader never sees the files' names, so this checks them against the entries that it
// found.
pub fn check_names(files: [CueFile], entries: [Entry]) {
  claim if succeeds { output_rules.are_filed_by_hour(files, entries) }

  var first = 0
  for index, file in files {
    invariant first == output_rules.cues_in(files[..index])
    invariant every k in 0..index {
      every i in 0..entries.size {
        if output_rules.cues_in(files[..k]) <= i < output_rules.cues_in(files[..k + 1]) {
          output_rules.is_named_for(files[k], entries[i])
        }
      }
    }

    count = file.contents.count(byte => byte == '\n') - lines_above_cues - lines_below_cues
    check_name(file, entries[first..first + count])
    first += count
  }

  if first != entries.size { panic("the old reader finds an entry for each cue") }
}

fn check_name(file: CueFile, entries: [Entry]) {
  claim succeeds == every entry in entries { output_rules.is_named_for(file, entry) }

  for at, entry in entries {
    name = file_name(entry.start)
    if file.name != name {
      line = lines_above_cues + at + 1
      fail Unreadable { file: file.name, line, reason: "this cue belongs in {name}" }
    }
  }
}

fn file_name(start: Int) -> Text { "hour-{hour_of(start).zero_pad(2)}.cue" }

// The stream begins in hour 1.
fn hour_of(start: Int) -> Int { start / timecode.hour + 1 }
