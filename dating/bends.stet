// A priority queue with two ends, which holds the bends of a curve in order of pace.

must not panic

import ./pace { Pace }

// At this pace the curve's slope changes by sign * pace.weight, so the fraction mustn't be reduced.
pub data Bend { pace: Pace, sign: Sign }
pub type Sign = Int where it == 1 or it == -1

pub data Entry { id: Size, bend: Bend }

// Each bend is in both heaps. Once it's removed, each heap discards it on reaching it.
pub type Bends {
  lowest_first: Heap<Entry> = Heap(),
  highest_first: Heap<Entry> = Heap(),
  is_removed: List<Bool> = [],

  // The bend that has each id, or none if it's been removed.
  pub readonly slots: ProofOnly<List<Bend?>> = proof_only([]),
}
  claim @slots.size == @is_removed.size
  claim every id, slot in @slots { @is_removed[id] == (slot is none) }
  claim lists(@lowest_first.items(), @slots) and is_heap(@lowest_first.items(), is_lower)
  claim lists(@highest_first.items(), @slots) and is_heap(@highest_first.items(), is_higher)

pub fn Bends.new() -> Bends {
  claim result.slots.size == 0

  Bends {}
}

pub fn Bends.add(edit self, bend: Bend) {
  claim @slots == old @slots + [bend]

  entry = Entry { id: @is_removed.size, bend }
  proof paces_are_ordered(@lowest_first.items() + [entry])
  proof paces_are_ordered(@highest_first.items() + [entry])
  @is_removed.push(false)
  @lowest_first.push(entry, is_lower)
  @highest_first.push(entry, is_higher)
  @slots = proof_only(@slots + [bend])
}

pub fn Bends.remove(edit self, id: Size) {
  proved require id < @slots.size
  claim @slots == (old @slots).with_item_at(id, none)

  @is_removed[id] = true
  @slots = proof_only(@slots.with_item_at(id, none))
}

pub fn Bends.lowest(edit self) -> Entry? {
  claim @slots == old @slots
  claim if result is some(entry) {
    has_entry(@slots, entry) and are_at_least(@slots, entry.bend.pace)
  } else {
    every slot in @slots { slot is none }
  }

  while @lowest_first.peek() is some(stale) and @is_removed[stale.id] {
    invariant lists(@lowest_first.items(), @slots) and is_heap(@lowest_first.items(), is_lower)
    decreases @lowest_first.size

    proof paces_are_ordered(@lowest_first.items())
    @lowest_first.pop(is_lower)
  }

  proof paces_are_ordered(@lowest_first.items())
  @lowest_first.peek()
}

pub fn Bends.highest(edit self) -> Entry? {
  claim @slots == old @slots
  claim if result is some(entry) {
    has_entry(@slots, entry) and are_at_most(@slots, entry.bend.pace)
  } else {
    every slot in @slots { slot is none }
  }

  while @highest_first.peek() is some(stale) and @is_removed[stale.id] {
    invariant lists(@highest_first.items(), @slots) and is_heap(@highest_first.items(), is_higher)
    decreases @highest_first.size

    proof paces_are_ordered(@highest_first.items())
    @highest_first.pop(is_higher)
  }

  proof paces_are_ordered(@highest_first.items())
  proof heap_root_is_minimum(@highest_first.items(), is_higher)
  @highest_first.peek()
}

fn is_lower(a: Entry, b: Entry) -> Bool { a.bend.pace.is_below(b.bend.pace) }
fn is_higher(a: Entry, b: Entry) -> Bool { is_lower(b, a) }

pub spec fn has_entry(slots: [Bend?], entry: Entry) -> Bool {
  entry.id < slots.size and slots[entry.id] == entry.bend
}

pub spec fn are_at_least(slots: [Bend?], pace: Pace) -> Bool {
  every slot in slots {
    if slot is some(bend) { bend.pace.lead(pace) >= 0 }
  }
}

pub spec fn are_at_most(slots: [Bend?], pace: Pace) -> Bool {
  every slot in slots {
    if slot is some(bend) { bend.pace.lead(pace) <= 0 }
  }
}

// Every bend has an entry, and any other entry is for one that's been removed.
spec fn lists(entries: [Entry], slots: [Bend?]) -> Bool {
  (every entry in entries {
    entry.id < slots.size and (slots[entry.id] is none or slots[entry.id] == entry.bend)
  })
    and every id in 0..slots.size {
      if slots[id] is not none {
        any entry in entries { entry.id == id }
      }
    }
}

proof fn paces_are_ordered(entries: [Entry]) {
  claim is_strict_weak_order(entries, is_lower), is_strict_weak_order(entries, is_higher)
}
