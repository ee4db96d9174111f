// What the cue files and the running order have to say about a schedule. It knows nothing of how
// they're written or checked.
import ./legacy { CueFile, Entry }
import ./running_order { DeadAir }
import ./schedule { Slot }
import ./schedule_rules { end_of }
import ./timecode

// The old reader found exactly these slots.
pub spec fn is_timeline_of(entries: [Entry], slots: [Slot]) -> Bool {
  entries.size == slots.size and every i in 0..slots.size {
    entries[i].start == slots[i].start
      and entries[i].player == slots[i].player
      and entries[i].length == slots[i].item.length
      and entries[i].audio == slots[i].item.audio.bytes
  }
}

// The entries are these files' cues in order, and each is in the file for the hour of its start.
pub spec fn are_filed_by_hour(files: [CueFile], entries: [Entry]) -> Bool {
  cues_in(files) == entries.size and every k in 0..files.size {
    every i in 0..entries.size {
      if cues_in(files[..k]) <= i < cues_in(files[..k + 1]) { is_named_for(files[k], entries[i]) }
    }
  }
}

// Every line of a file is a cue, except for the first and the last.
pub spec fn cues_in(files: [CueFile]) -> Int {
  files.sum(file => file.contents.count(byte => byte == '\n') - 2)
}

pub spec fn is_named_for(file: CueFile, entry: Entry) -> Bool {
  file.name == "hour-{(entry.start / 3_600_000 + 1).zero_pad(2)}.cue"
}

spec fn is_silent(slots: [Slot], now: Int) -> Bool {
  every slot in slots { not (slot.start <= now < end_of(slot)) }
}

// The gaps hold every millisecond in which nothing plays, from the start of the stream until the
// last item, and no other. They're in order and apart, and each ends as the item it names starts.
pub spec fn is_dead_air_of(gaps: [DeadAir], slots: [Slot]) -> Bool {
  (every slot in slots {
    every now in 0..slot.start {
      if is_silent(slots, now) {
        any gap in gaps { gap.start <= now < gap.start + gap.length }
      }
    }
  })
    and (every gap in gaps {
      gap.length > 0
        and gap.before < slots.size
        and gap.start + gap.length == slots[gap.before].start
        and every now in gap.start..gap.start + gap.length { is_silent(slots, now) }
    })
    and every j in 0..gaps.size {
      every i in 0..j { gaps[i].start + gaps[i].length < gaps[j].start }
    }
}

// The running order's table has a row for each entry, in order, and for no other item.
pub spec fn lists_items(text: [u8], entries: [Entry]) -> Bool {
  rows = rows_of(text).filter(row => not is_dead_air_row(row))
  text.parts('\n').last() == ""
    and rows.size == entries.size
    and every i in 0..rows.size { is_row_of_item(rows[i], i + 1, entries[i]) }
}

// The running order's table has a row for each gap, in order, and for no other dead air.
pub spec fn lists_dead_air(text: [u8], gaps: [DeadAir]) -> Bool {
  rows = rows_of(text).filter(row => is_dead_air_row(row))
  rows.size == gaps.size and every i in 0..rows.size { is_row_of_gap(rows[i], gaps[i]) }
}

// The lines that follow the summary, a blank line and the headings.
pub spec fn rows_of(text: [u8]) -> List<List<u8>> {
  lines = text.parts('\n')
  if lines.size < 4 { [] } else { lines[3..lines.size - 1] }
}

pub spec fn is_dead_air_row(row: [u8]) -> Bool {
  words = row.word_list()
  words.size > 2 and words[2] == "DEAD"
}

pub spec fn is_row_of_item(row: [u8], number: Int, entry: Entry) -> Bool {
  words = row.word_list()
  words.size >= 4
    and words[0] == signed_decimal(number)
    and timecode.meaning(words[1]) == some(entry.start)
    and timecode.meaning(words[2]) == some(entry.start + entry.length)
    and match entry.player {
      :a => words[3] == "A"
      :b => words[3] == "B"
      :c => words[3] == "C"
    }
}

pub spec fn is_row_of_gap(row: [u8], gap: DeadAir) -> Bool {
  words = row.word_list()
  words.size >= 2
    and timecode.meaning(words[0]) == some(gap.start)
    and timecode.meaning(words[1]) == some(gap.start + gap.length)
}
