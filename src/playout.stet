// Turns a playlist into a night's files, and has the old reader check them.
import ./cues
import ./legacy { CueFile, Entry, Legacy }
import ./night_rules
import ./output_rules
import ./playlist { Item }
import ./playlist_rules
import ./proofread
import ./running_order { DeadAir, RunningOrder }
import ./schedule { Change, Late, Schedule, Slot }
import ./schedule_rules
import ./timecode { Ms }

// Only `prepare` makes one of these, so its files have been through the old reader.
pub type Playout {
  pub readonly breath: Ms,
  pub readonly slots: List<Slot>,
  pub readonly changes: List<Change>,
  pub readonly dead_air: List<DeadAir>,
  pub readonly cue_files: List<CueFile>,
  pub readonly running_order: RunningOrder,
}
  claim schedule_rules.all_hold(@slots, @breath)
  claim output_rules.is_dead_air_of(@dead_air, @slots)
  claim output_rules.lists_dead_air(@running_order.table, @dead_air)

// The old reader didn't find what the new writer meant or printed, so one of them has a bug.
pub data Disagreement { detail: Text }

pub fn prepare(items: [Item], breath: Ms = 0) -> Playout {
  require not items.is_empty()
  proved require playlist_rules.fillers_lead_to_pins(items)
  claim if succeeds {
    result.breath == breath
      and night_rules.is_night_of(items, items.size, result.slots, result.changes, breath)
  }

  claim if fails Late(late) { night_rules.is_refusal_of(items, late, breath) }

  claim if succeeds {
    result.running_order.table == running_order.table_of(result.slots, result.dead_air)
      and result.running_order.notes == running_order.notes_on(result.changes)
  }

  claim if succeeds {
    any Legacy.read_timeline(files) returned found {
      files == result.cue_files
        and output_rules.is_timeline_of(found, result.slots)
        and output_rules.are_filed_by_hour(files, found)
        and output_rules.lists_items(result.running_order.table, found)
    }
  }

  Schedule { slots, changes } = schedule.arrange(items, breath)
  cue_files = cues.encode(slots)
  entries = read_back(cue_files, slots)

  dead_air = running_order.dead_air(slots)
  table = running_order.table_of(slots, dead_air)
  proofread.check(table, entries, dead_air) catch e { fail Disagreement { detail: e.detail } }

  printed = RunningOrder(table, changes)
  Playout { running_order: printed, breath, slots, changes, dead_air, cue_files }
}

// Returns what the old reader finds in the files. Fails unless that's these slots, each in the file
// for its hour.
fn read_back(cue_files: [CueFile], slots: [Slot]) -> List<Entry> {
  entries = Legacy.read_timeline(cue_files) catch e { fail Disagreement { detail: e.message() } }
  if entries.size != slots.size {
    fail Disagreement { detail: "it found {entries.size} of {slots.size} items" }
  }

  for at, slot in slots {
    if not agree(entries[at], slot) { fail Disagreement { detail: "item {at + 1} is different" } }
  }

  cues.check_names(cue_files, entries) catch e { fail Disagreement { detail: e.message() } }
  entries
}

fn agree(entry: Entry, slot: Slot) -> Bool {
  entry.start == slot.start
    and entry.player == slot.player
    and entry.length == slot.item.length
    and entry.audio == slot.item.audio.bytes
}
