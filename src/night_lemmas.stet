// Proves that the rules allow a playlist only one night, or else only one refusal. No other proof
// uses these lemmas. They show that the claims on `schedule.arrange` leave it no choice.
part of night_rules

proof fn has_one_outcome(items: [Item], at: Int, earlier: [Slot], a: Slot?, b: Slot?, breath: Ms) {
  require 0 <= at < items.size
  require is_outcome(items, at, earlier, a, breath), is_outcome(items, at, earlier, b, breath)
  claim a == b
}

// `night` is `earlier` and then what's played of the last of its `count` items.
spec fn extends(
  items: [Item],
  count: Int,
  night: Schedule,
  earlier: Schedule,
  played: Slot?,
  breath: Ms,
) -> Bool {
  0 < count <= items.size
    and is_night_of(items, count - 1, earlier.slots, earlier.changes, breath)
    and is_outcome(items, count - 1, earlier.slots, played, breath)
    and night.slots == if played is some(slot) { earlier.slots + [slot] } else { earlier.slots }
}

proof fn has_earlier_night(items: [Item], count: Int, night: Schedule, breath: Ms) {
  require count > 0, is_night_of(items, count, night.slots, night.changes, breath)
  claim any earlier: Schedule {
    any played: Slot? { extends(items, count, night, earlier, played, breath) }
  }
}

// The rules leave no choice of start, player or cut. So what's proved to meet them is the answer.
pub proof fn has_one_night(items: [Item], count: Int, a: Schedule, b: Schedule, breath: Ms) {
  require is_night_of(items, count, a.slots, a.changes, breath)
  require is_night_of(items, count, b.slots, b.changes, breath)
  claim a.slots == b.slots
  decreases count

  if count > 0 {
    has_earlier_night(items, count, a, breath)
    has_earlier_night(items, count, b, breath)
    prove every before_a: Schedule {
      every before_b: Schedule {
        every x: Slot? {
          every y: Slot? {
            if extends(items, count, a, before_a, x, breath)
                and extends(items, count, b, before_b, y, breath) {
              a.slots == b.slots
            }
          }
        }
      }
    } by {
      has_one_night(items, count - 1, before_a, before_b, breath)
      has_one_outcome(items, count - 1, before_a.slots, x, y, breath)
    }
  }
}

// The items before this one make the night, and this one would be late after it.
spec fn stops_at(items: [Item], at: Int, night: Schedule, late: Late, breath: Ms) -> Bool {
  is_night_of(items, at, night.slots, night.changes, breath)
    and is_late(items, at, night.slots, late, breath)
}

proof fn no_night_goes_on(
  items: [Item],
  at: Int,
  stopped: Schedule,
  late: Late,
  count: Int,
  night: Schedule,
  breath: Ms,
) {
  require stops_at(items, at, stopped, late, breath), at < count
  claim not is_night_of(items, count, night.slots, night.changes, breath)
  decreases count

  if is_night_of(items, count, night.slots, night.changes, breath) {
    // It would extend a shorter night. That has either just reached the late item, or passed it.
    has_earlier_night(items, count, night, breath)
    prove every earlier: Schedule {
      every played: Slot? {
        if extends(items, count, night, earlier, played, breath) { false }
      }
    } by {
      if at == count - 1 {
        has_one_night(items, at, stopped, earlier, breath)
      } else {
        no_night_goes_on(items, at, stopped, late, count - 1, earlier, breath)
      }
    }
  }
}

// There's only one item and one delay that a playlist can be refused for.
pub proof fn has_one_refusal(items: [Item], a: Late, b: Late, breath: Ms) {
  require is_refusal_of(items, a, breath), is_refusal_of(items, b, breath)
  claim a == b

  prove every i in 0..items.size {
    every j in 0..items.size {
      every x: Schedule {
        every y: Schedule {
          if stops_at(items, i, x, a, breath) and stops_at(items, j, y, b, breath) { a == b }
        }
      }
    }
  } by {
    if i < j { no_night_goes_on(items, i, x, a, j, y, breath) }
    if j < i { no_night_goes_on(items, j, y, b, i, x, breath) }
    if i == j { has_one_night(items, i, x, y, breath) }
  }
}

// A playlist that the rules can make a night of is never refused.
pub proof fn good_night_is_not_refused(items: [Item], night: Schedule, late: Late, breath: Ms) {
  require is_night_of(items, items.size, night.slots, night.changes, breath)
  claim not is_refusal_of(items, late, breath)

  prove every at in 0..items.size {
    every stopped: Schedule {
      if stops_at(items, at, stopped, late, breath) { false }
    }
  } by {
    no_night_goes_on(items, at, stopped, late, items.size, night, breath)
  }
}

// The lemmas above would hold even of rules that were too strict to allow a night. So this takes
// the tightest pin that has to work, and doesn't suppose that the rules make a night of it.
pub proof fn news_may_follow_a_link(open: Item, news: Item, late: Late, breath: Ms) {
  require open.kind is :link, open.timing is :ordinary, news.timing == :pinned(open.length)
  claim not is_refusal_of([open, news], late, breath)
}
