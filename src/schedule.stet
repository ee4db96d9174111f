// Decides when each item starts, on which player, and how much of each filler is played.
import ./filler_rules
import ./legacy { Player }
import ./night_rules
import ./playlist { Item }
import ./playlist_rules
import ./schedule_rules
import ./start_rules
import ./timecode { Ms }

// Milliseconds from the start of the stream.
pub type Time = Int where it >= 0

pub data Slot { item: Item, player: Player, start: Time }

pub fn Slot.end(self) -> Time { @start + @item.length }

// A filler that's cut to this length, or left out if there's none.
pub data Change { filler: Item, cut_to: Ms? }

pub data Schedule { slots: List<Slot>, changes: List<Change> }

// The pinned item on this line of the playlist can't start until `delay` after its time.
pub data Late { line: Size, delay: Time }

// Takes the items in order, and starts each at its pinned time, or else as early as the rules
// allow. `breath` is how much of a song's intro or outro is heard between speech and singing.
pub fn arrange(items: [Item], breath: Ms = 0) -> Schedule {
  proved require playlist_rules.fillers_lead_to_pins(items)
  claim if succeeds { schedule_rules.all_hold(result.slots, breath) }
  claim if succeeds {
    night_rules.is_night_of(items, items.size, result.slots, result.changes, breath)
  }

  claim if succeeds { night_rules.keeps_all_but_fillers(items, result.slots) }

  // A night is only refused for its first late item.
  claim if fails Late(late) { night_rules.is_refusal_of(items, late, breath) }

  var desk = Desk { breath }, slots = List<Slot>(), changes = List<Change>(), next_pin = 0
  for at, item in items {
    invariant desk.slots == slots and desk.breath == breath
    invariant night_rules.is_night_of(items, at, slots, changes, breath)
    invariant night_rules.keeps_all_but_fillers(items[..at], slots)
    invariant 0 <= next_pin <= items.size and night_rules.are_fillers(items, at, next_pin)
    invariant if slots.last()?.item.timing is some(:filler(_)) {
      at <= next_pin < items.size
        and items[next_pin].timing is :pinned(due)
        and start_rules.could_start(slots, items[next_pin], due, breath)
    }

    earliest = desk.earliest_start(item)
    slot = match item.timing {
      :ordinary => desk.slot_at(earliest, item)
      :pinned(start) => {
        // A filler is only played if it leaves this item on time, so none is to blame.
        if earliest > start { fail Late { line: item.line, delay: earliest - start } }
        desk.slot_at(start, item)
      }
      :filler(min_play) => {
        // The search is made once for each run of fillers, however long that is.
        while next_pin < at or items[next_pin].timing is :filler(_) { next_pin += 1 }
        played = desk.fit(desk.slot_at(earliest, item), min_play, items[next_pin])
        length = played?.item.length
        if length != item.length { changes.push(Change { filler: item, cut_to: length }) }
        played else continue
      }
    }

    desk.place(slot)
    slots.push(slot)
  }

  Schedule { slots, changes }
}

// What the night so far means for the next item. It's cheap to copy, so a filler can be tried out.
type Desk {
  breath: Ms,
  slots: ProofOnly<List<Slot>> = proof_only([]),
  held_until: Time = 0,     // The last item has started, and every song has reached its fade.
  singing_until: Time = 0,  // Every song has been sung, and has had its breath or ended.
  speech_until: Time = 0,
  finishes: [Time?; 3] = [none; 3],  // When each player ends its last item, if it has had one.
}
  claim schedule_rules.all_hold(@slots, @breath)

  // The other fields hold the next item back for as long as any slot needs.
  claim every slot in @slots {
    match slot.item.kind {
      :song(marks) => slot.start + marks.fade_start <= @held_until
        and slot.start + min(marks.outro_start + @breath, slot.item.length) <= @singing_until
      :link => slot.start <= @held_until and slot.start + slot.item.length <= @speech_until
    }
  }
  claim every slot in @slots {
    @finishes[Int(slot.player)] is some(finish) and slot.start + slot.item.length <= finish
  }

  // And they hold it no longer than that.
  claim @held_until == 0 or any slot in @slots {
    @held_until == slot.start + if slot.item.kind is :song(marks) { marks.fade_start } else { 0 }
  }
  claim @singing_until == 0 or any slot in @slots {
    slot.item.kind is :song(marks)
      and @singing_until == slot.start + min(marks.outro_start + @breath, slot.item.length)
  }
  claim @speech_until == 0 or any slot in @slots {
    slot.item.kind is :link and @speech_until == slot.start + slot.item.length
  }
  claim every player: Player {
    if @finishes[Int(player)] is some(finish) {
      any slot in @slots {
        slot.player == player and slot.start + slot.item.length == finish
      }
    }
  }

fn Desk.place(edit self, slot: Slot) {
  proved require start_rules.may_come_next(@slots, slot, @breath)
  claim @slots == old @slots + [slot]

  match slot.item.kind {
    :song(marks) => {
      @held_until = slot.start + marks.fade_start

      // A breath that outlasted the song would be dead air.
      clear_at = min(slot.start + marks.outro_start + @breath, slot.end())
      @singing_until = max(@singing_until, clear_at)
    }
    :link => {
      @held_until = slot.start
      @speech_until = slot.end()
    }
  }

  @finishes[Int(slot.player)] = slot.end()
  @slots = proof_only(@slots + [slot])
}

// Given a filler's slot as an ordinary song, returns what's played of it before the pinned item.
fn Desk.fit(self, whole: Slot, min_play: Ms, pinned: Item) -> Slot? {
  proved require start_rules.may_come_next(@slots, whole, @breath)
    and whole.item.timing == :filler(min_play)
  claim filler_rules.is_fitted(@slots, whole, pinned, result, @breath)
  claim if result is some(played) { start_rules.may_come_next(@slots, played, @breath) }

  :pinned(due) = pinned.timing else panic("fillers lead to a pinned item")
  if whole.start >= due or @plays_up_to(due) { return none }
  if @is_ready_after(whole, pinned, due) { return whole }

  length = due - whole.start
  if not (min_play <= length < whole.item.length) { return none }
  cut = Slot { ..whole, item: whole.item.cut_to(length) }
  if @is_ready_after(cut, pinned, due) { cut } else { none }
}

fn Desk.plays_up_to(self, time: Time) -> Bool {
  claim result == any slot in @slots { schedule_rules.end_of(slot) >= time }

  @finishes.any(finish => finish is some(end) and end >= time)
}

// Whether the item could start at `due` if this slot were played first.
fn Desk.is_ready_after(self, slot: Slot, item: Item, due: Time) -> Bool {
  proved require start_rules.may_come_next(@slots, slot, @breath)
  claim result == start_rules.could_start(@slots + [slot], item, due, @breath)

  var trial = copy self
  trial.place(slot)
  trial.earliest_start(item) <= due
}

fn Desk.slot_at(self, start: Time, item: Item) -> Slot {
  claim if start_rules.could_start(@slots, item, start, @breath) {
    start_rules.has_usual_player(@slots, result, @breath)
  }

  Slot { item, player: @choose_player(start, item.load), start }
}

fn Desk.earliest_start(self, item: Item) -> Time {
  claim every start: Time {
    start_rules.could_start(@slots, item, start, @breath) == (start >= result)
  }

  max(
    @earliest_on_air(item),
    min(@ready_at(:a, item.load), min(@ready_at(:b, item.load), @ready_at(:c, item.load))),
  )
}

// When the item could start if a player were ready. A song comes in under the speech, so that the
// singing begins a breath after the speech ends. If its intro is too short for that, it starts as
// the speech ends, since any later would leave dead air.
fn Desk.earliest_on_air(self, item: Item) -> Time {
  clear_at = match item.kind {
    :song(marks) => @speech_until - max(marks.intro_end - @breath, 0)
    :link => max(@speech_until, @singing_until)
  }

  max(@held_until, clear_at)
}

// A player's first item is loaded before the stream begins.
fn Desk.ready_at(self, player: Player, load: Ms) -> Time {
  if @finishes[Int(player)] is some(finish) { finish + load } else { 0 }
}

// Of the players that are ready by `start`, takes the one that finished last. That keeps the one
// that has been idle longest for a later item, which may be slow to load.
fn Desk.choose_player(self, start: Time, load: Ms) -> Player {
  claim @ready_at(result, load) <= start

  // A tie goes to the earlier letter.
  claim every other: Player {
    if @ready_at(other, load) <= start {
      @ready_at(other, load) < @ready_at(result, load)
        or (@ready_at(other, load) == @ready_at(result, load) and Int(result) <= Int(other))
    }
  }

  Player.all
      .filter(player => @ready_at(player, load) <= start)
      .min_by(player => -@ready_at(player, load))
    else panic("the start waits for a player")
}
