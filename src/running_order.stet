// The night as the presenters read it.
import printf
import unicode
import ./output_rules
import ./schedule { Change, Slot, Time }
import ./schedule_rules
import ./timecode

// Every row is as wide as the longest title, so one without a limit could fill the disk.
const max_title_bytes = 200

pub type RunningOrder {
  pub readonly text: Text,   // All of running-order.txt.
  pub readonly notes: Text,  // A line for each filler that's cut or left out.

  // Only claims need the table by itself, and a second copy would slow a long night down.
  pub readonly table: ProofOnly<Text>,
}
  claim @text == @table + if @notes == "" { "" } else { "\n{@notes}" }

// Puts the notes on these changes below the table.
pub fn RunningOrder.new(take table: Text, changes: [Change]) -> RunningOrder {
  claim result.table == table and result.notes == notes_on(changes)

  notes = notes_on(changes)
  spec bare_table = table
  if notes != "" { table.add("\n{notes}") }
  RunningOrder { text: table, notes, table: proof_only(bare_table) }
}

// A stretch in which nothing plays. It ends when the slot at this index starts.
pub data DeadAir { before: Size, start: Time, length: Time }

pub fn dead_air(slots: [Slot]) -> List<DeadAir> {
  proved require schedule_rules.waits_its_turn(slots)
  claim output_rules.is_dead_air_of(result, slots)

  var gaps = List<DeadAir>(), sound_until: Time = 0
  for at, slot in slots {
    invariant every i in 0..at { slots[i].start + slots[i].item.length <= sound_until }
    invariant every now in 0..sound_until {
      (any i in 0..at {
        slots[i].start <= now < slots[i].start + slots[i].item.length
      }) or any gap in gaps { gap.start <= now < gap.start + gap.length }
    }

    if slot.start > sound_until {
      gaps.push(DeadAir { before: at, start: sound_until, length: slot.start - sound_until })
    }

    sound_until = max(sound_until, slot.end())
  }

  gaps
}

pub fn summary(slots: [Slot], gaps: [DeadAir]) -> Text {
  spec total = gaps.sum(gap => gap.length)
  claim result.ends_with(
    if total == 0 { ", with no dead air" } else { ", with {timecode.format(total)} of dead air" }
  )

  // It gives the number of items, and the time at which the last sound ends.
  claim if slots.size > 0 {
    any last in slots {
      (every slot in slots {
        slot.start + slot.item.length <= last.start + last.item.length
      })
        and result.starts_with(
          "{slots.size.with_noun("item", "items")} in {timecode.format(last.start + last.item.length)},"
        )
    }
  }

  end = slots.map(slot => slot.end()).max() else 0
  silence = gaps.sum(gap => gap.length)
  ending = if silence == 0 { "no dead air" } else { "{timecode.format(silence)} of dead air" }
  "{slots.size.with_noun("item", "items")} in {timecode.format(end)}, with {ending}"
}

pub fn notes_on(changes: [Change]) -> Text {
  claim result == changes.flat_map(change => note(change).bytes)

  changes.map(change => note(change)).join("")
}

fn note(change: Change) -> Text {
  filler = "{printf.replace_control_chars(change.filler.audio)} (line {change.filler.line})"
  match change.cut_to {
    some(length) => "Cut {filler} to {timecode.format(length)}.\n"
    none => "Left out {filler}.\n"
  }
}

// Returns the summary, the headings, and a row for each item and each stretch of dead air.
pub fn table_of(slots: [Slot], gaps: [DeadAir]) -> Text {
  gap_before = Map.of(gaps, gap => (gap.before, gap))
  var rows: List<List<Text>> = [
    ["No.", "Start", "End", "Player", "Kind", "Voice in", "Voice out", "Title", "File"],
  ]

  for at, slot in slots {
    if gap_before.get(at) is some(gap) {
      rows.push(["", timecode.format(gap.start), timecode.format(slot.start), "", "DEAD AIR"])
    }

    rows.push(row(at + 1, slot))
  }

  columns = unicode.format_table(rows, [:right, :right, :right, :left, :left, :right, :right])
  "Running order: {summary(slots, gaps)}\n\n{columns}"
}

fn row(number: Int, slot: Slot) -> List<Text> {
  (kind, voice_in, voice_out) = match slot.item.kind {
    :song(marks) => ("song", slot.start + marks.intro_end, slot.start + marks.outro_start)
    :link => ("link", slot.start, slot.end())
  }

  has_voice = voice_in < voice_out
  [
    "{number}",
    timecode.format(slot.start),
    timecode.format(slot.end()),
    slot.player.letter(),
    kind,
    if has_voice { timecode.format(voice_in) } else { "" },
    if has_voice { timecode.format(voice_out) } else { "" },
    shortened(slot.item.title),
    slot.item.audio,
  ]
}

fn shortened(title: Str) -> Text {
  if title.size <= max_title_bytes { title } else { "{title.first_bytes(max_title_bytes)}…" }
}
