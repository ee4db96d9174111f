// The new writer of cue files. legacy/cues.h describes the format.
import crc
import ./legacy { CueFile }
import ./schedule { Slot }
import ./timecode

// The slots have to be in the order of their starts.
pub fn encode(slots: [Slot]) -> List<CueFile> {
  var files = List<CueFile>(), lines = "", previous_start = 0, checksum = u32(0)
  for at, slot in slots {
    delay = slot.start - previous_start
    lines.add("{slot.player.letter()} {delay} {slot.item.length} {slot.item.audio}\n")
    previous_start = slot.start

    next = slots.get(at + 1)
    if next is some(following) and hour_of(following) == hour_of(slot) { continue }

    var text = "CUES 1\n{lines}{if next is none { "END" } else { "MORE" }} "
    text.add("{crc.crc32(checksum, text).hex(8)}\n")
    checksum = crc.crc32(checksum, text)
    files.push(CueFile {
      name: "hour-{hour_of(slot).zero_pad(2)}.cue",
      contents: text.into_bytes(),
    })

    lines.clear()
  }

  files
}

// The stream begins in hour 1.
fn hour_of(slot: Slot) -> Int { slot.start / timecode.hour + 1 }
